// A hash that no arrangement changes.
//
// Every group in the catalog starts and ends at an even offset, so an arrangement only reorders the
// eight pairs of bytes and swaps the bytes within pairs. Identifiers that differ in just those ways
// are a family. This puts each pair's bytes in order, mixes them, and adds up the eight results.
part proofs/family

import ./arrangement { Arrangement, catalog }
import ./id { Id, id_size }

const group_size = 8
type Sums = [i32; group_size]

pub spec fn family_hash(id: Id) -> u32 {
  opaque

  finished(u32.wrap(sum_of_pairs(id)))
}

pub proof fn no_arrangement_changes_the_hash(from: Id, to: Id, arrangement_at: Size) {
  require arrangement_at < catalog.size, catalog[arrangement_at].agrees(from, to)
  claim family_hash(from) == family_hash(to)

  prove all_move_whole_pairs(checked.arrangements)

  sum_is_kept(catalog[arrangement_at], from, to)
}

pub simd fn family_hashes(ids: [Id]) -> List<u32> {
  claim result.size == ids.size and every at, id in ids { result[at] == family_hash(id) }

  var hashes = List<u32>()
  hashes.reserve_exact(ids.size + group_size)
  for n in 0..ids.size / group_size { hashes.extend(hash_group(ids.chunk(n, group_size))) }

  var last: [Id; group_size] = [[0; id_size]; group_size]
  last[..ids.size - hashes.size].copy_from(ids[hashes.size..])
  hashes.extend(hash_group(last))
  hashes.truncate(ids.size)
  hashes
}

// Any odd numbers with well-mixed bits would do for the multipliers here.
inline fn hash_group(ids: [Id]) -> [u32; group_size] {
  require ids.size == group_size
  claim every k in 0..group_size { result[k] == family_hash(ids[k]) }

  sums = add_neighbors(
    add_neighbors(mix(ids[0], ids[4]), mix(ids[1], ids[5])),
    add_neighbors(mix(ids[2], ids[6]), mix(ids[3], ids[7])),
  )

  var hashes = [u32(0); group_size]
  prove every k in 0..group_size { sums[k] == sum_of_pairs(ids[k]) }
  for k in 0..group_size { hashes[k] = finished(u32.wrap(sums[k])) }
  hashes
}

inline fn finished(sum: u32) -> u32 {
  spread = sum *% 0x9e37_79b1
  spread ^ (spread >> 16)
}

// A pair of bytes is mixed by multiplying two factors.
inline fn factors(pair: u16) -> (i16, i16) {
  spread = min(pair, pair.swap_bytes()) *% 0x9e37
  (i16.wrap(spread), i16.wrap((spread ^ (spread >> 7)) *% 0xca6b))
}

// Returns four sums for each identifier, each of two mixed pairs.
inline fn mix(first: Id, second: Id) -> Sums {
  claim every k in 0..4 {
    result[k] == sum_of_two(first, k) and result[4 + k] == sum_of_two(second, k)
  }

  var both = [u8(0); 2 * id_size], left = [i16(0); 16], right = [i16(0); 16], sums = [i32(0); 8]
  for k in 0..id_size { both[k] = first[k] }
  for k in 0..id_size { both[id_size + k] = second[k] }
  for k in 0..16 { (left[k], right[k]) = factors(both.load_le16(2 * k)) }

  prove every k in 0..8 {
    i32(left[k]) * i32(right[k]) == mixed(first, k)
      and i32(left[8 + k]) * i32(right[8 + k]) == mixed(second, k)
  }

  for k in 0..8 {
    sums[k] =
      (i32(left[2 * k]) * i32(right[2 * k])) +% (i32(left[2 * k + 1]) * i32(right[2 * k + 1]))
  }

  sums
}

// This is x86's vphaddd.
inline fn add_neighbors(a: Sums, b: Sums) -> Sums {
  evens = [a[0], a[2], b[0], b[2], a[4], a[6], b[4], b[6]]
  odds = [a[1], a[3], b[1], b[3], a[5], a[7], b[5], b[7]]
  var sums = [i32(0); group_size]
  for k in 0..group_size { sums[k] = evens[k] +% odds[k] }
  sums
}
