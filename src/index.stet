// Finds the payments that may be a claim in any arrangement, usually with one cache miss.
// It's a hash table in which a whole family of identifiers shares a bucket.
part proofs/index

import masks
import parallel
import ./arrangement { Arrangement, catalog }
import ./bucket {
  Bucket, PositionSize, Tag, empty_bucket, fill_slot, has_count, holds, max_slots, position_in,
  read_slot, slots_with, tags_start,
}
import ./family { family_hash, family_hashes, no_arrangement_changes_the_hash }
import ./id { Id }
import ./id_set { IdSet, Salt, lookahead }
import ./shard {
  Listing, Part, are_in_order, are_placed, bits_in_shard, comes_next, has_position,
  hash_bits_in_shard, in_shard, is_first, lines_in, shard_count, shard_of,
}

// A line goes in the first bucket that has room, out of this many from its home on.
const reach = 4

// A line's position is its number less one. A malformed line has a place in `ids`, but is never
// found.
pub type Index {
  pub readonly ids: List<Id>,
  pub readonly lines: ProofOnly<List<Listing>>,
  shape: Shape,
  buckets: List<Bucket>,

  // These are the lines that found no room, as when a family is huge. Looking here takes a search
  // for each arrangement.
  crowd: IdSet,
  crowd_positions: List<Size>,
  crowded_families: Set<u32>,
}
  claim are_placed(@lines, @ids, 0)
  claim every bucket in @buckets { @shape.holds_only(bucket, @lines) }
  claim @crowd_positions.size == @crowd.ids.size
  claim every position in @crowd_positions { has_position(@lines, position) }
  claim every line in @lines {
    if is_first(line, @lines) { @finds(line.id, reach, line.position) or @is_in_crowd(line) }
  }

// `salt` is for the sets that deal with crowded buckets.
type Shape { homes: Size, position_size: PositionSize, slots: SlotCount, salt: Salt }
  where slots * position_size <= tags_start

type SlotCount = Int where 1 <= it <= max_slots

fn Shape.shard_size(self) -> Size { @homes + reach - 1 }

inline fn Shape.home_in_shard(self, hash: u32) -> Size {
  (Int(bits_in_shard(hash)) * @homes) >> hash_bits_in_shard
}

inline fn tag_of(hash: u32) -> Tag { max(u8.wrap(hash), 1) }

pub fn Index.new(take ids: List<Id>, take parts: List<Part>) -> Index {
  proved require are_placed(lines_in(parts), ids, 0)
  claim result.ids == old ids and result.lines == lines_in(old parts)

  position_size = ids.size.bit_width().ceil_div(8)
  slots = min(tags_start / max(position_size, 1), max_slots)

  // With 10 slots in 16 taken, about one bucket in twenty is full.
  homes = parts.sum(part => part.size()) / (shard_count * slots * 10 / 16) + 1
  index_with(ids, parts, Shape { homes, position_size, slots, salt: Salt() })
}

spec fn Shape.suits(self, parts: [Part], ids: [Id]) -> Bool {
  are_placed(lines_in(parts), ids, 0) and ids.size <= 1 << (8 * @position_size)
}

fn index_with(take ids: List<Id>, take parts: List<Part>, shape: Shape) -> Index {
  proved require shape.suits(parts, ids)
  claim result.ids == old ids and result.lines == lines_in(old parts)

  var buckets = List<Bucket>.filled(shard_count * shape.shard_size(), empty_bucket)
  left_out = fill_shards(edit buckets, parts, shape, ids)
  (crowd, crowd_positions) = crowd_of(left_out, ids, shape.salt)
  crowded_families = Set.of(family_hashes(crowd.ids))
  prove every id in crowd.ids { crowded_families.has(family_hash(id)) }

  Index {
    ids,
    lines: proof_only(lines_in(parts)),
    shape,
    buckets,
    crowd,
    crowd_positions,
    crowded_families,
  }
}

// Returns the distinct identifiers at these positions, and the first position of each.
fn crowd_of(positions: [Size], ids: [Id], salt: Salt) -> (IdSet, List<Size>) {
  claim result.1.size == result.0.ids.size
  claim every at, first in result.1 { positions.has(first) and ids.get(first) == result.0.ids[at] }
  claim every position in positions {
    any at, id in result.0.ids { ids.get(position) == id and result.1[at] <= position }
  }

  var crowd = IdSet.with_room(positions.size, salt), firsts = List<Size>()
  crowded = parallel.map(positions, position => ids[position])
  for i, id in crowded {
    invariant firsts.size == crowd.ids.size

    if crowded.get(i + lookahead) is some(later) { crowd.prefetch(later) }
    if crowd.add(id) is some(at) {
      firsts[at] = min(firsts[at], positions[i])
    } else {
      firsts.push(positions[i])
    }
  }

  (crowd, firsts)
}

// Returns the positions that found no room.
fn fill_shards(edit buckets: [Bucket], parts: [Part], shape: Shape, ids: [Id]) -> List<Size> {
  spec lines = lines_in(parts)
  proved require shape.suits(parts, ids) and every bucket in buckets { bucket == empty_bucket }
  claim every line in lines {
    if is_first(line, lines) {
      shape.has_dealt_with(line, buckets, shape.start_for(line.id), result)
    }
  }

  claim every bucket in buckets { shape.holds_only(bucket, lines) }
  claim every position in result { has_position(lines, position) }

  bounds = List.filled_by(shard_count + 1, shard => shard * shape.shard_size())
  by_shard = parallel.map_parts(edit buckets, bounds, (shard, edit own) => {
    fill_shard(edit own, shard, parts, shape, ids)
  })

  prove every shard in 0..shard_count {
    shape.has_filled(shard, lines, buckets[bounds[shard]..bounds[shard + 1]], by_shard[shard])
  }

  left_out = by_shard.flatten()
  prove every line in lines {
    if is_first(line, lines) {
      shape.has_dealt_with(line, buckets, shape.start_for(line.id), left_out)
    }
  } by {
    shard = shard_of(family_hash(line.id))
    is_dealt_with_in_whole(
      shape,
      line,
      buckets,
      bounds[shard],
      bounds[shard + 1],
      by_shard[shard],
      left_out,
    )
  }

  left_out
}

// Does the same for one shard. Duplicates are usually too few to be worth looking for, so they're
// only dropped if they may be why the shard is crowded.
fn fill_shard(
  edit buckets: [Bucket],
  shard: Size,
  parts: [Part],
  shape: Shape,
  ids: [Id],
) -> List<Size> {
  spec lines = lines_in(parts)
  spec own = in_shard(lines, shard)
  proved require shape.suits(parts, ids) and every bucket in buckets { bucket == empty_bucket }
  claim shape.has_filled(shard, lines, buckets, result)

  claim every bucket in buckets { shape.holds_only(bucket, lines) }
  claim every position in result { has_position(lines, position) }

  left_out = place(edit buckets, shard, parts, shape, [])
  if left_out.size <= shape.homes / 4 { return left_out }

  is_repeat = repeats_in(ids_of_shard(shard, parts, ids), shape.salt)
  prove are_in_order(own)
  prove every n, line in own {
    if is_repeat[n] { not is_first(line, lines) }
  }

  buckets.fill(empty_bucket)
  place(edit buckets, shard, parts, shape, is_repeat)
}

fn ids_of_shard(shard: Size, parts: [Part], ids: [Id]) -> List<Id> {
  proved require are_placed(lines_in(parts), ids, 0)
  claim result == in_shard(lines_in(parts), shard).map(line => line.id)

  var found = List<Id>()
  for n, part in parts {
    invariant found == in_shard(lines_in(parts[..n]), shard).map(line => line.id)

    proof comes_next(parts, n, shard)
    own = part.entries_of(shard).map(entry => ids[part.position_of(entry)])
    found.append(own)
  }

  found
}

fn repeats_in(ids: [Id], salt: Salt) -> List<Bool> {
  claim result.size == ids.size and every n, id in ids {
    if result[n] { ids[..n].has(id) }
  }

  var seen = IdSet.with_room(ids.size, salt), is_repeat = List.filled(ids.size, false)
  for n, id in ids {
    invariant every each in seen.ids { ids[..n].has(each) }

    is_repeat[n] = seen.add(id) is not none
  }

  is_repeat
}

// Fills a shard with its entries, except for any that `is_dropped` marks.
simd fn place(
  edit buckets: [Bucket],
  shard: Size,
  parts: [Part],
  shape: Shape,
  is_dropped: [Bool],
) -> List<Size> {
  spec lines = lines_in(parts)
  spec own = in_shard(lines, shard)
  proved require every line in lines { 0 <= line.position < 1 << (8 * shape.position_size) }
  proved require every bucket in buckets { bucket == empty_bucket }
  claim every k, line in own {
    is_dropped.get(k) == true or shape.has_dealt_with(line, buckets, 0, result)
  }

  claim every bucket in buckets { shape.holds_only(bucket, lines) }
  claim every position in result { has_position(lines, position) }

  var counts = List.filled(buckets.size, u8(0)), left_out = List<Size>(), passed = 0
  for at in 0..buckets.size { buckets.prefetch(at) }
  for n, part in parts {
    invariant passed == in_shard(lines_in(parts[..n]), shard).size <= own.size

    proof comes_next(parts, n, shard)
    if parts.get(n + 4) is some(later) { later.prefetch_start(shard) }
    if parts.get(n + 2) is some(later) { later.prefetch_entries(shard) }
    for i, entry in part.entries_of(shard) {
      invariant shape.is_filling(buckets, counts, left_out, lines)
      invariant every k in 0..passed {
        is_dropped.get(k) == true or shape.has_dealt_with(own[k], buckets, 0, left_out)
      }

      spec line = own[passed]
      prove line == in_shard(part.lines, shard)[i] and lines.has(line)
      passed += 1
      if is_dropped.get(passed - 1) == true { continue }

      spec before = buckets
      spec were_left = left_out
      (hash, position) = (entry.load_le32(0), part.position_of(entry))
      prove shape.home_of(hash) == shape.home_of(family_hash(line.id))
        and tag_of(hash) == tag_of(family_hash(line.id))
      if not shape.insert(edit buckets, edit counts, hash, position, proof_only(lines)) {
        left_out.push(position)
      }

      prove every k in 0..passed - 1 {
        if is_dropped.get(k) != true { shape.has_dealt_with(own[k], buckets, 0, left_out) }
      } by {
        stays_dealt_with(shape, own[k], before, buckets, were_left, left_out)
      }
    }
  }

  left_out
}

// Returns false if there's no room within reach.
inline fn Shape.insert(
  self,
  edit buckets: [Bucket],
  edit counts: [u8],
  hash: u32,
  position: Int,
  lines: ProofOnly<List<Listing>>,
) -> Bool {
  proved require @has_counts(buckets, counts) and position < 1 << (8 * @position_size)
  proved require has_position(lines, position)
    and every bucket in buckets { @holds_only(bucket, lines) }
  claim @has_counts(buckets, counts)
  claim @has_kept(old buckets, buckets)
  claim every bucket in buckets { @holds_only(bucket, lines) }
  claim if result {
    @finds(buckets, @home_of(hash), reach, position, tag_of(hash))
  } else {
    @are_full(buckets, @home_of(hash), @home_of(hash) + reach)
  }

  home = @home_in_shard(hash)
  var at = home
  while at < home + reach and counts[at] == @slots { at += 1 }

  if at == home + reach { return false }

  fill_slot(edit buckets[at], @position_size, counts[at], position, tag_of(hash))
  counts[at] += 1
  true
}

// This many bytes can hold any line's position or number.
pub fn Index.position_size(self) -> PositionSize { @shape.position_size }

// An identifier's place in a list of claims, and a position in the index.
pub data Pair { claim_at: Size, payment_at: Size }

pub spec fn has_pair(pairs: [Pair], claim_at: Int, payment_at: Int) -> Bool {
  any pair in pairs { pair.claim_at == claim_at and pair.payment_at == payment_at }
}

// None of the pairs has a malformed line.
pub spec fn Index.lists_all(self, pairs: [Pair]) -> Bool {
  every pair in pairs { has_position(@lines, pair.payment_at) }
}

// For each of `ids`, returns the first line that has each arrangement of it, and maybe a few
// others. They're in no order.
pub simd fn Index.candidates(self, ids: [Id]) -> List<Pair> {
  claim @lists_all(result)
  claim every claim_at, id in ids {
    every line in @lines {
      every at in 0..catalog.size {
        if is_first(line, @lines) and catalog[at].agrees(id, line.id) {
          has_pair(result, claim_at, line.position)
        }
      }
    }
  }

  hashes = family_hashes(ids)
  homes = hashes.map(hash => shard_of(hash) * @shape.shard_size() + @shape.home_in_shard(hash))
  prove every at, id in ids { homes[at] == @home_for(id) }
  var found = List<Pair>()
  found.reserve(2 * ids.size)

  // The searches that go past a full bucket wait for the next wave, so that they're prefetched too.
  var unfinished = @first_wave(homes, hashes, edit found)

  for count in 1..reach {
    invariant every at, id in ids { @has_searched(at, id, count, found, unfinished) }

    unfinished = @next_wave(unfinished, edit found)
  }

  spec in_buckets = found
  for i, search in unfinished {
    invariant @lists_all(found) and in_buckets.is_prefix_of(found)
    invariant every k in 0..i {
      ids.get(unfinished[k].claim_at) is some(id)
        and @has_searched_crowd(unfinished[k].claim_at, id, found)
    }

    at = search.claim_at
    if @crowded_families.has(hashes[at]) { @search_crowd(ids[at], at, edit found) }
  }

  prove every claim_at, id in ids {
    every line in @lines {
      every at in 0..catalog.size {
        if is_first(line, @lines) and catalog[at].agrees(id, line.id) {
          has_pair(found, claim_at, line.position)
        }
      }
    }
  } by {
    nothing_is_missed(self, claim_at, id, in_buckets, unfinished, found)
  }

  found
}

type Search { claim_at: Size, bucket_at: Int, tag: Tag }

// A wave looks in one bucket for each search, and returns those that have to go on to the next.
inline fn Index.first_wave(
  self,
  homes: [Int],
  hashes: [u32],
  edit found: List<Pair>,
) -> List<Search> {
  require homes.size == hashes.size
  proved require @lists_all(found)
  claim @lists_all(found)
  claim every at, home in homes { @has_scanned(at, home, tag_of(hashes[at]), found, result) }

  var unfinished = List<Search>()
  unfinished.reserve(homes.size / 4)
  for claim_at, bucket_at in homes {
    if homes.get(claim_at + lookahead) is some(later) { @buckets[later].prefetch(tags_start) }
    @scan(
      Search { claim_at, bucket_at, tag: tag_of(hashes[claim_at]) },
      edit found,
      edit unfinished,
    )
  }

  unfinished
}

inline fn Index.next_wave(self, searches: [Search], edit found: List<Pair>) -> List<Search> {
  proved require @lists_all(found)
  claim @lists_all(found) and (old found).is_prefix_of(found)
  claim every each in searches {
    @has_scanned(each.claim_at, each.bucket_at, each.tag, found, result)
  }

  var unfinished = List<Search>()
  for i, search in searches {
    if searches.get(i + lookahead) is some(later) { @buckets[later.bucket_at].prefetch(tags_start) }
    @scan(search, edit found, edit unfinished)
  }

  unfinished
}

inline fn Index.scan(self, search: Search, edit found: List<Pair>, edit unfinished: List<Search>) {
  proved require @lists_all(found)
  claim @lists_all(found)
    and (old found).is_prefix_of(found)
    and (old unfinished).is_prefix_of(unfinished)
  claim @has_scanned(search.claim_at, search.bucket_at, search.tag, found, unfinished)

  Search { claim_at, bucket_at, tag } = search
  bucket = @buckets[bucket_at]
  var slots = slots_with(bucket, tag)
  while slots != 0 {
    invariant @lists_all(found) and (old found).is_prefix_of(found)
    invariant every slot in 0..64 {
      if has_bit(slots, slot) { slot < max_slots and bucket[tags_start + slot] == tag }
    }

    invariant every slot in 0..max_slots {
      bucket[tags_start + slot] != tag
        or has_bit(slots, slot)
        or has_pair(found, claim_at, position_in(bucket, @shape.position_size, slot))
    }

    payment_at = read_slot(bucket, @shape.position_size, masks.first_set_bit(slots))
    prove holds(bucket, @shape.position_size, payment_at, tag)
    found.push(Pair { claim_at, payment_at })
    slots = masks.clear_first_set_bit(slots)
  }

  if bucket[tags_start + @shape.slots - 1] != 0 {
    unfinished.push(Search { claim_at, bucket_at: bucket_at + 1, tag })
  }
}

simd fn Index.search_crowd(self, id: Id, claim_at: Size, edit found: List<Pair>) {
  proved require @lists_all(found)
  claim @lists_all(found) and (old found).is_prefix_of(found)
  claim @has_searched_crowd(claim_at, id, found)

  for arrangement in catalog { @crowd.prefetch(arrangement.apply(id)) }
  for n, arrangement in catalog {
    invariant @lists_all(found) and (old found).is_prefix_of(found)
    invariant every k in 0..n { @has_crowd_partner(claim_at, id, catalog[k], found) }

    moved = arrangement.apply(id)
    prove every other in @crowd.ids {
      if arrangement.agrees(id, other) { other == moved }
    }

    if @crowd.find(moved) is some(at) {
      found.push(Pair { claim_at, payment_at: @crowd_positions[at] })
    }
  }
}
