// A Bloom filter that rules out most of the catalog for a claim at the cost of one cache miss.
//
// An identifier's block is chosen by which bytes it has, whatever their order, so all of its
// arrangements share a block. Its bits there, one in each word, do depend on the order. If an
// export has many orders of the same bytes, their block fills up and rules out less, which only
// costs time.
import splitmix
import ./id { Id }
import ./id_set { lookahead }

const words = 8
const ids_per_block = 8

pub type Block { bits: [u32; words] }
pub type Filter { blocks: List<Block> }

pub simd fn Filter.new(ids: [Id]) -> Filter {
  var filter = Filter {
    blocks: List.filled(ids.size / ids_per_block + 1, Block { bits: [0; words] }),
  }

  for i, id in ids {
    if ids.get(i + lookahead) is some(later) { filter.prefetch(later) }
    edit block = filter.blocks[filter.position_of(id)]
    bits = bits_of(id)
    for k in 0..words { block.bits[k] |= bits[k] }
  }

  filter
}

// Returns the block that answers for `id` and for every rearrangement of it.
pub inline fn Filter.block_of(self, id: Id) -> Block { @blocks[@position_of(id)] }

pub inline fn Filter.prefetch(self, id: Id) { @blocks.prefetch(@position_of(id)) }

// This is true of every identifier that was added to the block, and seldom of any other.
pub inline fn Block.may_have(self, id: Id) -> Bool {
  bits = bits_of(id)
  var missing: u32 = 0
  for k in 0..words {
    missing |= if (bits[k] & @bits[k]) == 0 { u32(1) << k } else { 0 }
  }

  missing == 0
}

const byte_hashes: List<u64> = List.filled_by(256, byte => splitmix.mix(u64(byte) + 1))

inline fn Filter.position_of(self, id: Id) -> Int {
  var sum: u64 = 0
  for byte in id { sum +%= byte_hashes[Int(byte)] }
  Int(sum.mul_high(u64(@blocks.size)))
}

// Any odd numbers with well-mixed bits would do for these multipliers.
const low_multiplier: u64 = 0x9e37_79b9_7f4a_7c15
const high_multiplier: u64 = 0xbf58_476d_1ce4_e5b9

const word_multipliers: [u32; words] = [
  0x47b6_137b, 0x4497_4d91, 0x8824_ad5b, 0xa2b7_289d, 0x7054_95c7, 0x2df1_424b, 0x9efc_4947,
  0x5c6b_fb31,
]

inline fn bits_of(id: Id) -> [u32; words] {
  hash = (id.load_le64(0) *% low_multiplier) +% (id.load_le64(8) *% high_multiplier)
  top = u32(hash >> 32)
  var bits = [u32(0); words]
  for k in 0..words { bits[k] = u32(1) << Int((top *% word_multipliers[k]) >> 27) }
  bits
}
