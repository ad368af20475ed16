// Finds the payments that may be a claim in any arrangement, usually with one cache miss.
// It's a hash table in which a whole family of identifiers shares a bucket.
import masks
import parallel
import ./arrangement { catalog }
import ./family { family_hashes }
import ./id { Id }
import ./id_set { IdSet, lookahead }

// The top bits of a hash choose a shard, which one core fills, within its cache.
const shard_count = 128
const hash_bits_in_shard = 25

// A bucket is one cache line. It starts with its positions, of as few bytes as they need, and ends
// with a byte of each one's hash, its tag. A tag of 0 is a free slot.
type Bucket = [u8; 64]
const tags_start = 48
const max_slots = 16

// A line goes in the first bucket that has room, out of this many from its home on.
const reach = 4

// A line's position is its number less one. A malformed line has a place in `ids`, but is never
// found.
pub type Index {
  pub readonly ids: List<Id>,
  shape: Shape,
  buckets: List<Bucket>,

  // These are the lines that found no room, as when a family is huge. Looking here takes a search
  // for each arrangement.
  crowd: IdSet,
  crowd_positions: List<Size>,
  crowded_families: Set<u32>,
}

type Shape { homes: Size, position_size: PositionSize, slots: SlotCount }
pub type PositionSize = Int where 0 <= it < 8
type SlotCount = Int where 1 <= it <= max_slots

fn Shape.shard_size(self) -> Size { @homes + reach - 1 }

inline fn Shape.home_in_shard(self, hash: u32) -> Size {
  (Int(hash % (1 << hash_bits_in_shard)) * @homes) >> hash_bits_in_shard
}

inline fn shard_of(hash: u32) -> Size { hash >> hash_bits_in_shard }

inline fn tag_of(hash: u32) -> u8 { max(u8.wrap(hash), 1) }

// The hashes of some nearby lines, sorted by shard. Making a part needs no other lines.
pub type Part { first_position: Size, entries: List<Entry>, starts: [u16; shard_count + 1] }

// The hash's bits within its shard, and then the line's offset from the part's first.
type Entry = [u8; 5]
const entries_per_line = 12  // This many fit in a cache line.
const part_span = 1 << (40 - hash_bits_in_shard)

// `numbers` are the identifiers' line numbers, in order.
pub fn parts_of(ids: [Id], numbers: [Size]) -> List<Part> {
  var parts = List<Part>(), start: Size = 0
  while start < ids.size {
    end = numbers.partition_point(number => number < numbers[start] + part_span)
    parts.push(Part(ids[start..end], numbers[start..end]))
    start = end
  }

  parts
}

simd fn Part.new(ids: [Id], numbers: [Size]) -> Part {
  require ids.size == numbers.size, ids.size > 0

  hashes = family_hashes(ids)
  var starts = [u16(0); shard_count + 1]
  for hash in hashes { starts[shard_of(hash) + 1] += 1 }
  for shard in 0..shard_count { starts[shard + 1] += starts[shard] }

  var entries = List<Entry>.filled(hashes.size, [0; 5]), ends = copy starts
  for at, hash in hashes {
    offset = u32(u16(numbers[at] - numbers[0]))
    edit entry = entries[ends[shard_of(hash)]]
    entry.store_le32(0, (hash % (1 << hash_bits_in_shard)) | ((offset >> 8) << hash_bits_in_shard))
    entry[4] = u8.wrap(offset)
    ends[shard_of(hash)] += 1
  }

  Part { first_position: numbers[0] - 1, entries, starts }
}

fn Part.entries_of(self, shard: Size) -> [Entry] { @entries[@starts[shard]..@starts[shard + 1]] }

inline fn Part.position_of(self, entry: Entry) -> Int {
  @first_position + (Int(entry.load_le32(0) >> hash_bits_in_shard) << 8) + Int(entry[4])
}

inline fn Part.prefetch_entries(self, shard: Size) {
  entries = @entries_of(shard)
  for at in 0..entries.size + entries_per_line by entries_per_line { entries.prefetch(at) }
}

// The parts are in their export's order.
pub fn Index.new(take ids: List<Id>, take parts: List<Part>) -> Index {
  position_size = ids.size.bit_width().ceil_div(8)
  slots = min(tags_start / max(position_size, 1), max_slots)

  // With 10 slots in 16 taken, about one bucket in twenty is full.
  homes = parts.sum(part => part.entries.size) / (shard_count * slots * 10 / 16) + 1
  index_with(ids, parts, Shape { homes, position_size, slots })
}

fn index_with(take ids: List<Id>, take parts: List<Part>, shape: Shape) -> Index {
  var buckets = List<Bucket>.filled(shard_count * shape.shard_size(), [0; 64])
  bounds = List.filled_by(shard_count + 1, shard => shard * shape.shard_size())
  left_out = parallel
    .map_parts(edit buckets, bounds, (shard, edit own) => {
      fill_shard(edit own, shard, parts, shape, ids)
    })
    .flatten()

  var crowd = IdSet.with_room(left_out.size), crowd_positions = List<Size>()
  crowded = parallel.map(left_out, position => ids[position])
  for i, id in crowded {
    if crowded.get(i + lookahead) is some(later) { crowd.prefetch(later) }
    if crowd.add(id) is none { crowd_positions.push(left_out[i]) }
  }

  crowded_families = Set.of(family_hashes(crowd.ids))
  Index { ids, shape, buckets, crowd, crowd_positions, crowded_families }
}

// Returns the positions that found no room. Duplicates are usually too few to be worth looking for,
// so they're only dropped if they may be why the shard is crowded.
fn fill_shard(
  edit buckets: [Bucket],
  shard: Size,
  parts: [Part],
  shape: Shape,
  ids: [Id],
) -> List<Size> {
  left_out = place(edit buckets, shard, parts, shape, _ => true)
  if left_out.size <= shape.homes / 4 { return left_out }

  shard_ids =
    parts.flat_map(part => part.entries_of(shard).map(entry => ids[part.position_of(entry)]))
  var seen = IdSet.with_room(shard_ids.size)
  is_first = shard_ids.map(id => seen.add(id) is none)
  buckets.fill([0; 64])
  place(edit buckets, shard, parts, shape, n => is_first[n])
}

// Fills a shard with the entries that `is_wanted`, given how many came before.
simd fn place(
  edit buckets: [Bucket],
  shard: Size,
  parts: [Part],
  shape: Shape,
  is_wanted: fn(Int) -> Bool,
) -> List<Size> {
  var counts = List.filled(buckets.size, u8(0)), left_out = List<Size>(), passed = 0
  for at in 0..buckets.size { buckets.prefetch(at) }
  for n, part in parts {
    if parts.get(n + 4) is some(later) { later.starts.prefetch(shard) }
    if parts.get(n + 2) is some(later) { later.prefetch_entries(shard) }
    for entry in part.entries_of(shard) {
      passed += 1
      if not is_wanted(passed - 1) { continue }

      hash = entry.load_le32(0)
      position = part.position_of(entry)
      home = shape.home_in_shard(hash)
      var at = home
      while at < home + reach and counts[at] == shape.slots { at += 1 }
      if at == home + reach {
        left_out.push(position)
        continue
      }

      edit bucket = buckets[at]
      slot = Int(counts[at])
      start = slot * shape.position_size
      bucket.store_le64(start, bucket.load_le64(start) | u64(position))
      bucket[tags_start + slot] = tag_of(hash)
      counts[at] += 1
    }
  }

  left_out
}

// This many bytes can hold any line's position or number.
pub fn Index.position_size(self) -> PositionSize { @shape.position_size }

// An identifier's place in a list of claims, and a position in the index.
pub data Pair { claim_at: Size, payment_at: Size }

// For each of `ids`, returns the first line that has each arrangement of it, and maybe a few
// others. They're in no order.
pub simd fn Index.candidates(self, ids: [Id]) -> List<Pair> {
  hashes = family_hashes(ids)
  homes = hashes.map(hash => shard_of(hash) * @shape.shard_size() + @shape.home_in_shard(hash))
  var found = List<Pair>()
  found.reserve(2 * ids.size)

  // The searches that go past a full bucket wait for the next wave, so that they're prefetched too.
  var unfinished = @scan(homes.size, edit found, claim_at => {
    Search { claim_at, bucket_at: homes[claim_at], tag: tag_of(hashes[claim_at]) }
  })

  for _ in 1..reach {
    unfinished = @scan(unfinished.size, edit found, i => unfinished[i])
  }

  for search in unfinished {
    at = search.claim_at
    if @crowded_families.has(hashes[at]) { @search_crowd(ids[at], at, edit found) }
  }

  found
}

type Search { claim_at: Size, bucket_at: Int, tag: u8 }

// Looks in one bucket for each search, and returns those that have to go on to the next.
inline fn Index.scan(
  self,
  count: Size,
  edit found: List<Pair>,
  search_at: fn(Size) -> Search,
) -> List<Search> {
  position_mask = (u64(1) << (8 * @shape.position_size)) - 1
  var unfinished = List<Search>()
  unfinished.reserve(count / 4)
  for i in 0..count {
    if i + lookahead < count {
      @buckets[search_at(i + lookahead).bucket_at].prefetch(tags_start)
    }

    Search { claim_at, bucket_at, tag } = search_at(i)
    bucket = @buckets[bucket_at][..]
    var slots = u64(masks.bitmask_x16(slot => bucket[tags_start + slot] == tag))
    while slots != 0 {
      start = masks.first_set_bit(slots) * @shape.position_size
      found.push(Pair { claim_at, payment_at: Int(bucket.load_le64(start) & position_mask) })
      slots = masks.clear_first_set_bit(slots)
    }

    if bucket[tags_start + @shape.slots - 1] != 0 {
      unfinished.push(Search { claim_at, bucket_at: bucket_at + 1, tag })
    }
  }

  unfinished
}

simd fn Index.search_crowd(self, id: Id, claim_at: Size, edit found: List<Pair>) {
  for arrangement in catalog { @crowd.prefetch(arrangement.apply(id)) }
  for arrangement in catalog {
    if @crowd.find(arrangement.apply(id)) is some(at) {
      found.push(Pair { claim_at, payment_at: @crowd_positions[at] })
    }
  }
}
