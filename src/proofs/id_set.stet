// Why a probe finds whatever has been added: there's no empty slot on the way to it.
part of id_set

spec fn is_power_of_two(size: Size) -> Bool { size > 0 and (u64(size) & u64(size - 1)) == 0 }

// A probe from `start` passes `slot` before it gets to `end`.
spec fn is_between(start: Int, slot: Int, end: Int) -> Bool {
  if start <= end { start <= slot < end } else { start <= slot or slot < end }
}

spec fn is_reached(slots: List<u64>, hashed: u64, slot: Int) -> Bool {
  0 <= slot < slots.size and slots.size <= Size.largest() and every other in 0..slots.size {
    if is_between(Int(hashed & u64(slots.size - 1)), other, slot) { slots[other] != empty_slot }
  }
}

spec fn leads_to(held: u64, hashed: u64, size: Size, position: Int) -> Bool {
  if size == 0 { return false }
  low_bits = u64(size - 1)
  held != empty_slot
    and (held & ~low_bits) == (hashed & ~low_bits)
    and Int(held & low_bits) == position + 1
}

proof fn slot_is_unpacked(hashed: u64, size: Size, position: Size) {
  require is_power_of_two(size), position + 1 < size
  claim leads_to((hashed & ~u64(size - 1)) | u64(position + 1), hashed, size, position) by bits
}

proof fn next_slot_wraps(slot: u64, size: Size) {
  require is_power_of_two(size), slot < u64(size)
  claim ((slot + 1) & u64(size - 1)) == if slot + 1 == u64(size) { 0 } else { slot + 1 } by bits
}
