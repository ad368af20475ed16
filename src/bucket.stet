// A bucket of the index is one cache line. It starts with its positions, of as few bytes as they
// need, and ends with a byte of each one's hash, its tag. A tag of 0 is a free slot.
import masks

pub type Bucket = [u8; 64]
pub const empty_bucket: Bucket = [0; 64]
pub const tags_start = 48
pub const max_slots = 16

pub type Tag = u8 where it > 0
pub type PositionSize = Int where 0 <= it < 8

pub spec fn holds(bucket: Bucket, size: PositionSize, position: Int, tag: Tag) -> Bool {
  any slot in 0..max_slots {
    bucket[tags_start + slot] == tag and position_in(bucket, size, slot) == position
  }
}

pub spec fn position_in(bucket: Bucket, size: PositionSize, slot: Int) -> Int {
  opaque

  if 0 <= slot * size <= 56 { Int(number_at(bucket, size, slot * size)) } else { -1 }
}

// The first `count` slots are taken, and the rest are blank.
pub spec fn has_count(bucket: Bucket, size: PositionSize, count: Int) -> Bool {
  (every slot in 0..max_slots { (bucket[tags_start + slot] != 0) == (slot < count) })
    and every at in 0..tags_start { at < count * size or bucket[at] == 0 }
}

inline fn number_at(bucket: Bucket, size: PositionSize, start: Int) -> u64 {
  require 0 <= start <= 56

  bucket.load_le64(start) & ((u64(1) << (8 * size)) - 1)
}

pub inline fn read_slot(bucket: Bucket, size: PositionSize, slot: Int) -> Int {
  claim result == position_in(bucket, size, slot)

  Int(number_at(bucket, size, slot * size))
}

// Returns a bit for each slot that has this tag.
pub inline fn slots_with(bucket: Bucket, tag: Tag) -> u64 {
  claim every slot in 0..64 {
    has_bit(result, slot) == (slot < max_slots and bucket[tags_start + slot] == tag)
  }

  u64(masks.bitmask_x16(slot => bucket[tags_start + slot] == tag))
}

pub inline fn fill_slot(
  edit bucket: Bucket,
  size: PositionSize,
  slot: Size,
  position: Int,
  tag: Tag,
) {
  proved require slot < max_slots and (slot + 1) * size <= tags_start
  proved require has_count(bucket, size, slot) and position < 1 << (8 * size)
  claim has_count(bucket, size, slot + 1)
  claim every held: Int {
    every its_tag: Tag {
      holds(bucket, size, held, its_tag)
        == (holds(old bucket, size, held, its_tag) or (held == position and its_tag == tag))
    }
  }

  start = slot * size
  add_number(edit bucket, size, start, u64(position))
  bucket[tags_start + slot] = tag

  prove every other in 0..slot {
    position_in(bucket, size, other) == position_in(old bucket, size, other)
  } by {
    number_is_its_bytes(bucket, old bucket, size, other * size)
  }
}

inline fn add_number(edit bucket: Bucket, size: PositionSize, start: Int, number: u64) {
  proved require 0 <= start <= tags_start and number < 1 << (8 * size)
  proved require every at in start..start + size { bucket[at] == 0 }
  claim number_at(bucket, size, start) == number
  claim every at in 0..64 { start <= at < start + size or bucket[at] == (old bucket)[at] }

  word = bucket.load_le64(start)
  bucket.store_le64(start, word | number)
  proof low_bytes_are_set(word, number, size)
}

spec fn byte_of(word: u64, k: Int) -> u8 {
  if 0 <= k < 8 { u8.wrap(word >> (8 * k)) } else { 0 }
}

proof fn low_bytes_are_set(word: u64, number: u64, size: PositionSize) {
  require number < 1 << (8 * size), every k in 0..8 { k >= size or byte_of(word, k) == 0 }
  claim ((word | number) & ((u64(1) << (8 * size)) - 1)) == number by bits
  claim every k in 0..8 { k < size or byte_of(word | number, k) == byte_of(word, k) } by bits
}

proof fn number_is_its_bytes(a: Bucket, b: Bucket, size: PositionSize, start: Int) {
  require 0 <= start <= 56, every at in start..start + size { a[at] == b[at] }
  claim number_at(a, size, start) == number_at(b, size, start)
}
