// Where a line has to be for a search to find it.
part of index

spec fn Shape.is_full(self, buckets: [Bucket], at: Int) -> Bool {
  0 <= at < buckets.size and buckets[at][tags_start + @slots - 1] != 0
}

spec fn Shape.are_full(self, buckets: [Bucket], start: Int, end: Int) -> Bool {
  every at in start..end { @is_full(buckets, at) }
}

// A search of `count` buckets from `home` on comes to this position.
spec fn Shape.finds(
  self,
  buckets: [Bucket],
  home: Int,
  count: Int,
  position: Int,
  tag: Tag,
) -> Bool {
  any at in 0..buckets.size {
    home <= at < home + count
      and @are_full(buckets, home, at)
      and holds(buckets[at], @position_size, position, tag)
  }
}

spec fn Shape.home_of(self, hash: u32) -> Int {
  opaque

  (Int(bits_in_shard(hash)) * @homes) >> hash_bits_in_shard
}

spec fn Shape.shard_start(self, shard: Int) -> Int { shard * (@homes + reach - 1) }

// The line is found in the shard that begins at `start`, or its buckets are full and it's left out.
spec fn Shape.has_dealt_with(
  self,
  line: Listing,
  buckets: [Bucket],
  start: Int,
  left_out: [Size],
) -> Bool {
  opaque

  hash = family_hash(line.id)
  home = start + @home_of(hash)
  @finds(buckets, home, reach, line.position, tag_of(hash))
    or (@are_full(buckets, home, home + reach)
      and any position in left_out { position == line.position })
}

spec fn Shape.has_filled(
  self,
  shard: Int,
  lines: [Listing],
  buckets: [Bucket],
  left_out: [Size],
) -> Bool {
  every line in in_shard(lines, shard) {
    if is_first(line, lines) { @has_dealt_with(line, buckets, 0, left_out) }
  }
}

spec fn Shape.start_for(self, id: Id) -> Int { @shard_start(shard_of(family_hash(id))) }

spec fn Shape.holds_only(self, bucket: Bucket, lines: [Listing]) -> Bool {
  every position: Int {
    every tag: Tag {
      if holds(bucket, @position_size, position, tag) { has_position(lines, position) }
    }
  }
}

spec fn Shape.has_counts(self, buckets: [Bucket], counts: [u8]) -> Bool {
  counts.size == buckets.size and every at, bucket in buckets {
    counts[at] <= @slots and has_count(bucket, @position_size, counts[at])
  }
}

spec fn Shape.has_kept(self, before: [Bucket], now: [Bucket]) -> Bool {
  now.size == before.size
    and (every at in 0..now.size {
      if @is_full(before, at) { @is_full(now, at) }
    })
    and every at in 0..now.size {
      every position: Int {
        every tag: Tag {
          if holds(before[at], @position_size, position, tag) {
            holds(now[at], @position_size, position, tag)
          }
        }
      }
    }
}

proof fn stays_dealt_with(
  shape: Shape,
  line: Listing,
  before: [Bucket],
  now: [Bucket],
  were_left: [Size],
  left: [Size],
) {
  require 0 <= line.position <= Size.largest()
  require shape.has_kept(before, now),
    were_left.is_prefix_of(left),
    shape.has_dealt_with(line, before, 0, were_left)
  claim shape.has_dealt_with(line, now, 0, left)
}

proof fn is_dealt_with_in_whole(
  shape: Shape,
  line: Listing,
  buckets: [Bucket],
  start: Int,
  end: Int,
  own: [Size],
  all: [Size],
) {
  require 0 <= start <= end <= buckets.size, every position in own { all.has(position) }
  require shape.has_dealt_with(line, buckets[start..end], 0, own)
  claim shape.has_dealt_with(line, buckets, start, all)

  hash = family_hash(line.id)
  home = shape.home_of(hash)
  prove every stop in home..home + reach + 1 {
    if shape.are_full(buckets[start..end], home, stop) {
      shape.are_full(buckets, start + home, start + stop)
    }
  }
}

spec fn has_search(searches: [Search], claim_at: Int, bucket_at: Int, tag: Tag) -> Bool {
  any search in searches {
    search.claim_at == claim_at and search.bucket_at == bucket_at and search.tag == tag
  }
}

spec fn Index.home_for(self, id: Id) -> Int {
  @shape.start_for(id) + @shape.home_of(family_hash(id))
}

spec fn Index.finds(self, id: Id, count: Int, position: Int) -> Bool {
  @shape.finds(@buckets, @home_for(id), count, position, tag_of(family_hash(id)))
}

spec fn Index.overflows(self, id: Id, count: Int) -> Bool {
  @shape.are_full(@buckets, @home_for(id), @home_for(id) + count)
}

spec fn Index.is_in_crowd(self, line: Listing) -> Bool {
  @overflows(line.id, reach)
    and @crowded_families.has(family_hash(line.id))
    and any at, id in @crowd.ids {
      id == line.id and @crowd_positions.get(at) is some(position) and position == line.position
    }
}

// The search has had all that this bucket holds for it, and goes on if the bucket is full.
spec fn Index.has_scanned(
  self,
  claim_at: Int,
  bucket_at: Int,
  tag: Tag,
  found: [Pair],
  unfinished: [Search],
) -> Bool {
  0 <= bucket_at < @buckets.size
    and (every position: Int {
      if holds(@buckets[bucket_at], @shape.position_size, position, tag) {
        has_pair(found, claim_at, position)
      }
    })
    and (not @shape.is_full(@buckets, bucket_at)
      or has_search(unfinished, claim_at, bucket_at + 1, tag))
}

// The same, for the first `count` buckets of an identifier.
spec fn Index.has_searched(
  self,
  claim_at: Int,
  id: Id,
  count: Int,
  found: [Pair],
  unfinished: [Search],
) -> Bool {
  (every position: Int {
    if @finds(id, count, position) { has_pair(found, claim_at, position) }
  })
    and (not @overflows(id, count)
      or has_search(unfinished, claim_at, @home_for(id) + count, tag_of(family_hash(id))))
}

spec fn Shape.is_filling(
  self,
  buckets: [Bucket],
  counts: [u8],
  left_out: [Size],
  lines: [Listing],
) -> Bool {
  @has_counts(buckets, counts)
    and (every bucket in buckets { @holds_only(bucket, lines) })
    and every position in left_out { has_position(lines, position) }
}

spec fn Index.has_crowd_partner(
  self,
  claim_at: Int,
  id: Id,
  arrangement: Arrangement,
  found: [Pair],
) -> Bool {
  every at, other in @crowd.ids {
    if arrangement.agrees(id, other) { has_pair(found, claim_at, @crowd_positions[at]) }
  }
}

spec fn Index.has_searched_crowd(self, claim_at: Int, id: Id, found: [Pair]) -> Bool {
  not @crowded_families.has(family_hash(id))
    or every n in 0..catalog.size { @has_crowd_partner(claim_at, id, catalog[n], found) }
}

proof fn nothing_is_missed(
  index: Index,
  claim_at: Int,
  id: Id,
  in_buckets: [Pair],
  unfinished: [Search],
  found: [Pair],
) {
  require index.has_searched(claim_at, id, reach, in_buckets, unfinished),
    in_buckets.is_prefix_of(found)
  require every search in unfinished {
    search.claim_at != claim_at or index.has_searched_crowd(claim_at, id, found)
  }

  claim every line in index.lines {
    every at in 0..catalog.size {
      if is_first(line, index.lines) and catalog[at].agrees(id, line.id) {
        has_pair(found, claim_at, line.position)
      }
    }
  } by {
    no_arrangement_changes_the_hash(id, line.id, at)
    prove index.finds(id, reach, line.position) or index.is_in_crowd(line)
  }
}
