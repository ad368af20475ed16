// Sorts lines by the shard of the index that they belong in.
import ./family { family_hash, family_hashes }
import ./id { Id }

// The top bits of a hash choose a shard, which one core fills, within its cache.
pub const shard_count = 128
pub const hash_bits_in_shard = 25

pub inline fn shard_of(hash: u32) -> Size { hash >> hash_bits_in_shard }

pub inline fn bits_in_shard(hash: u32) -> u32 { hash % (1 << hash_bits_in_shard) }

// A line that fits its pattern, as proofs know it. Its position is its number less one.
pub spec data Listing { position: Int, id: Id }

// The lines are in order, and each has its place in `ids`, which starts at position `first`.
pub spec fn are_placed(lines: [Listing], ids: [Id], first: Int) -> Bool {
  (every line in lines {
    first <= line.position < first + ids.size and ids[line.position - first] == line.id
  }) and are_in_order(lines)
}

pub spec fn are_in_order(lines: [Listing]) -> Bool {
  every j in 0..lines.size {
    every i in 0..j { lines[i].position < lines[j].position }
  }
}

pub spec fn has_position(lines: [Listing], position: Int) -> Bool {
  any line in lines { line.position == position }
}

// No earlier line has this identifier.
pub spec fn is_first(line: Listing, lines: [Listing]) -> Bool {
  every other in lines { other.id != line.id or other.position >= line.position }
}

pub spec fn listings(ids: [Id], numbers: [Size]) -> [Listing] {
  range_list(0, ids.size).map(at => Listing { position: (numbers.get(at) else 0) - 1, id: ids[at] })
}

pub spec fn in_shard(lines: [Listing], shard: Int) -> [Listing] {
  lines.filter(line => shard_of(family_hash(line.id)) == shard)
}

// The hashes of some nearby lines, sorted by shard. Making a part needs no other lines.
pub type Part {
  first_position: Size,
  entries: List<Entry>,
  starts: [u16; shard_count + 1],
  pub readonly lines: ProofOnly<List<Listing>>,
}
  claim every shard in 0..shard_count {
    @starts[shard] + in_shard(@lines, shard).size == @starts[shard + 1]
  }
  claim every shard in 0..shard_count {
    every k, line in in_shard(@lines, shard) {
      is_entry_for(@entries.get(@starts[shard] + k), @first_position, line)
    }
  }

pub spec fn lines_in(parts: [Part]) -> [Listing] { parts.flat_map(part => part.lines) }

// In a shard, a part's lines follow those of the parts before it.
pub proof fn comes_next(parts: [Part], n: Int, shard: Int) {
  require 0 <= n < parts.size
  claim in_shard(lines_in(parts[..n + 1]), shard)
    == in_shard(lines_in(parts[..n]), shard) + in_shard(parts[n].lines, shard)
  claim in_shard(lines_in(parts[..n + 1]), shard).is_prefix_of(in_shard(lines_in(parts), shard))
  claim every line in in_shard(parts[n].lines, shard) { lines_in(parts).has(line) }
}

// The hash's bits within its shard, and then the line's offset from the part's first.
pub type Entry = [u8; 5]
const entries_per_line = 12  // This many fit in a cache line.
const part_span = 1 << (40 - hash_bits_in_shard)

inline fn fill_entry(edit entry: Entry, hash: u32, offset: u16) {
  claim bits_in_shard(entry.load_le32(0)) == bits_in_shard(hash) and offset_in(entry) == offset

  entry.store_le32(0, bits_in_shard(hash) | ((u32(offset) >> 8) << hash_bits_in_shard))
  entry[4] = u8.wrap(offset)
}

inline fn offset_in(entry: Entry) -> Int {
  (Int(entry.load_le32(0) >> hash_bits_in_shard) << 8) + Int(entry[4])
}

spec fn is_entry_for(found: Entry?, first_position: Int, line: Listing) -> Bool {
  opaque

  found is some(entry)
    and first_position + offset_in(entry) == line.position
    and bits_in_shard(entry.load_le32(0)) == bits_in_shard(family_hash(line.id))
}

// `numbers` are the identifiers' line numbers, in order.
pub fn parts_of(ids: [Id], numbers: [Size]) -> List<Part> {
  require ids.size == numbers.size
  claim lines_in(result) == listings(ids, numbers)

  var parts = List<Part>(), start: Size = 0
  while start < ids.size {
    invariant start <= ids.size and lines_in(parts) == listings(ids, numbers)[..start]

    end = numbers.partition_point(number => number < numbers[start] + part_span)
    parts.push(Part(ids[start..end], numbers[start..end]))
    start = end
  }

  parts
}

simd fn Part.new(ids: [Id], numbers: [Size]) -> Part {
  require ids.size == numbers.size, ids.size > 0
  claim result.lines == listings(ids, numbers)

  spec lines = listings(ids, numbers)
  hashes = family_hashes(ids)
  starts = starts_of(hashes, proof_only(lines))
  var entries = List<Entry>.filled(hashes.size, [0; 5]), ends = copy starts
  for at, hash in hashes {
    invariant every shard in 0..shard_count {
      ends[shard] == starts[shard] + count_in_shard(lines, at, shard) <= starts[shard + 1]
    }

    invariant every shard in 0..shard_count {
      every k in 0..Int(ends[shard]) - starts[shard] {
        is_entry_for(entries.get(starts[shard] + k), numbers[0] - 1, in_shard(lines, shard)[k])
      }
    }

    proof is_next_in_shard(lines, at, shard_of(hash))
    fill_entry(edit entries[ends[shard_of(hash)]], hash, u16(numbers[at] - numbers[0]))
    ends[shard_of(hash)] += 1
  }

  Part { first_position: numbers[0] - 1, entries, starts, lines: proof_only(lines) }
}

inline fn starts_of(hashes: [u32], lines: ProofOnly<List<Listing>>) -> [u16; shard_count + 1] {
  proved require hashes.size == lines.size
    and every at, line in lines { hashes[at] == family_hash(line.id) }
  claim every shard in 0..shard_count {
    result[shard] + in_shard(lines, shard).size == result[shard + 1]
  }

  claim every j in 0..shard_count + 1 {
    every i in 0..j { result[i] <= result[j] }
  }

  var starts = [u16(0); shard_count + 1]
  for hash in hashes { starts[shard_of(hash) + 1] += 1 }

  for shard in 0..shard_count {
    invariant every n in 0..shard_count {
      starts[n + 1] == in_shard(lines, n).size + if n < shard { Int(starts[n]) } else { 0 }
    }

    starts[shard + 1] += starts[shard]
  }

  starts
}

spec fn count_in_shard(lines: [Listing], end: Int, shard: Int) -> Int {
  claim if 0 <= end <= lines.size { result == in_shard(lines[..end], shard).size }

  if not 0 < end <= lines.size { return 0 }
  count_in_shard(lines, end - 1, shard) + Int(shard_of(family_hash(lines[end - 1].id)) == shard)
}

proof fn is_next_in_shard(lines: [Listing], at: Int, shard: Int) {
  require 0 <= at < lines.size, shard_of(family_hash(lines[at].id)) == shard
  claim in_shard(lines, shard).get(count_in_shard(lines, at, shard)) == lines[at]

  prove lines == lines[..at] + [lines[at]] + lines[at + 1..]
}

pub fn Part.size(self) -> Size { @entries.size }

pub fn Part.entries_of(self, shard: Size) -> [Entry] {
  claim result.size == in_shard(@lines, shard).size
  claim every k, line in in_shard(@lines, shard) {
    @exact_position_of(result[k]) == line.position
      and bits_in_shard(result[k].load_le32(0)) == bits_in_shard(family_hash(line.id))
  }

  @entries[@starts[shard]..@starts[shard + 1]]
}

pub spec fn Part.exact_position_of(self, entry: Entry) -> Int { @first_position + offset_in(entry) }

pub inline fn Part.position_of(self, entry: Entry) -> Int { @first_position + offset_in(entry) }

pub inline fn Part.prefetch_start(self, shard: Size) { @starts.prefetch(shard) }

pub inline fn Part.prefetch_entries(self, shard: Size) {
  entries = @entries_of(shard)
  for at in 0..entries.size + entries_per_line by entries_per_line { entries.prefetch(at) }
}
