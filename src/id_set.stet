// A hash set of identifiers, which numbers them in the order that they were added. Unlike a Set, it
// can prefetch, which matters since nearly every lookup in a large export misses the cache.
part proofs/id_set

import splitmix
import ./id { Id }

// A loop should prefetch this many identifiers ahead of the one that it looks up.
pub const lookahead = 32

const empty_slot: u64 = 0

// A secret that goes into each hash, so that no export can be made of identifiers that collide. It
// changes where they're kept, and nothing that a set returns.
pub type Salt { bits: u64 }

pub fn Salt.new() -> Salt { Salt { bits: Random.bytes(8).load_le64(0) } }

pub type IdSet {
  pub readonly ids: List<Id>,
  salt: Salt,

  // These are probed linearly, and their count is a power of two. The low bits of a slot hold a
  // position in `ids` plus one. The rest are from that identifier's hash, so that a probe seldom
  // has to read an identifier that differs.
  slots: List<u64>,
  slot_of: ProofOnly<List<Size>> = proof_only([]),
}
  claim is_power_of_two(@slots.size) and @ids.size < @slots.size and @slot_of.size == @ids.size
  claim every position, id in @ids {
    @slot_of.get(position) is some(slot)
      and is_reached(@slots, @salt.hash(id), slot)
      and leads_to(@slots[slot], @salt.hash(id), @slots.size, position)
  }
  claim every j in 0..@ids.size {
    every i in 0..j { @ids[i] != @ids[j] }
  }

// Where a search ended: at the identifier, or at the slot where it belongs.
type Probe = found(position: Size) | vacant(slot: Size)

pub fn IdSet.with_room(count: Size, salt: Salt) -> IdSet {
  claim result.ids.is_empty()

  var ids = List<Id>()
  ids.reserve(count)
  IdSet { ids, salt, slots: List.filled(1 << (2 * count).bit_width(), empty_slot) }
}

// Returns the position of `id` in `ids`.
pub inline fn IdSet.find(self, id: Id) -> Size? {
  claim (result is not none) == @ids.has(id)
  claim if result is some(position) { position < @ids.size and @ids[position] == id }

  if @probe(id) is :found(position) { position } else { none }
}

// Adds `id` and returns none, unless it's already there. Then it returns its position.
pub inline fn IdSet.add(edit self, id: Id) -> Size? {
  require 2 * (@ids.size + 1) <= @slots.size
  claim (result is not none) == (old @ids).has(id)
  claim if result is some(position) { @ids == old @ids and @ids[position] == id }
  claim if result is none { @ids == old @ids + [id] }

  match @probe(id) {
    :found(position) => position
    :vacant(slot) => {
      held = (@salt.hash(id) & ~@low_bits()) | u64(@ids.size + 1)
      proof slot_is_unpacked(@salt.hash(id), @slots.size, @ids.size)
      @slots[slot] = held
      @slot_of = proof_only(@slot_of + [slot])
      @ids.push(id)
      none
    }
  }
}

pub inline fn IdSet.prefetch(self, id: Id) { @slots.prefetch(Int(@salt.hash(id) & @low_bits())) }

inline fn IdSet.probe(self, id: Id) -> Probe {
  claim if result is :vacant(slot) {
    not @ids.has(id) and is_reached(@slots, @salt.hash(id), slot) and @slots[slot] == empty_slot
  }

  claim if result is :found(position) { position < @ids.size and @ids[position] == id }

  hashed = @salt.hash(id)
  low_bits = @low_bits()
  var slot = hashed & low_bits
  loop {
    // The probe has met no empty slot, and hasn't passed the identifier's own.
    invariant is_reached(@slots, @salt.hash(id), Int(slot))
    invariant every at in 0..@ids.size {
      @ids[at] != id or not is_between(Int(hashed & low_bits), @slot_of[at], Int(slot))
    }

    held = @slots[Int(slot)]
    if held == empty_slot { return :vacant(Int(slot)) }
    if (held & ~low_bits) == (hashed & ~low_bits) {
      position = Int(held & low_bits) - 1
      if @ids[position] == id { return :found(position) }
    }

    proof next_slot_wraps(slot, @slots.size)
    slot = (slot + 1) & low_bits
  }
}

inline fn IdSet.low_bits(self) -> u64 { u64(@slots.size - 1) }

// Identifiers often count upward, in any of their bytes, so both halves are mixed in full.
inline fn Salt.hash(self, id: Id) -> u64 {
  splitmix.mix(id.load_le64(0) ^ splitmix.mix(id.load_le64(8) ^ @bits))
}
