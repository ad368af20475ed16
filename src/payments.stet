// The payments export, which is the only one that's held in memory.
part proofs/payments

import parallel
import ./arrangement { unchanged_at, unchanged_means_equal }
import ./block { Block, Casing, Malformed, lines_are_numbered_once, numbers_rise }
import ./cross_reference { pays }
import ./export { Duplicate, Export, Remainder, has_first_line, numbers_of, times_listed }
import ./format { Format }
import ./id { Id, Line, id_size, no_capitals }
import ./index { Index, Pair }
import ./input { Input }
import ./marks { Marks }
import ./pairing { is_in_order, pair_up }
import ./pattern { Pattern }
import ./shard { Listing, Part, are_placed, has_position, lines_in, parts_of }
import ./source { Piece }

pub type Payments {
  pub readonly index: Index,
  pub readonly format: Format,
  starts: List<Size>,  // This has the position of each block's first line, and then the line count.
  malformed: List<Frozen<Malformed>>,
  pub readonly casing: Casing,
}
  claim @starts.last() == @index.ids.size and no_line_is_lost(@starts, @malformed, @index.lines)

// The blocks follow one another, and each line of each is either malformed or among `lines`.
spec fn no_line_is_lost(starts: [Size], malformed: [Frozen<Malformed>], lines: [Listing]) -> Bool {
  starts.size == malformed.size + 1 and starts[0] == 0 and every n in 0..malformed.size {
    starts[n] <= starts[n + 1] <= starts[malformed.size]
      and are_the_rest(malformed[n], lines, starts[n], starts[n + 1])
  }
}

// The malformed lines are exactly those in `start..end` that aren't among `lines`.
spec fn are_the_rest(malformed: Malformed, lines: [Listing], start: Int, end: Int) -> Bool {
  opaque

  every number: Int {
    malformed.numbers().count_of(number)
      == Int(start < number <= end and not has_position(lines, number - 1))
  }
}

// The identifiers go in one long list, which gets huge pages, since they'll be read in no order.
type Loading {
  ids: List<Id>,
  starts: List<Size> = [0],
  parts: List<Part> = [],
  malformed: List<Frozen<Malformed>> = [],
  casings: List<Casing> = [],
}
  claim @starts.last() is some(count)
    and count <= @ids.size
    and are_placed(lines_in(@parts), @ids[..count], 0)
  claim no_line_is_lost(@starts, @malformed, lines_in(@parts))

pub fn Payments.new(input: Input) -> Payments {
  pattern = input.pattern

  // Room that's never used costs nothing, and there has to be some for short lines.
  room = input.ids.size / pattern.layout.width * 9 / 8
  var loading = Loading { ids: List.filled(room, [0; id_size]) }
  input.ids.each_round(
    edit loading,
    (edit state, pieces) => state.add(pieces, pattern),
    (edit _) => {},
  )

  loading.ids.truncate(loading.line_count())
  casing = loading.whole_casing()
  Loading { ids, starts, parts, malformed, .. } = take loading
  Payments { index: Index(ids, parts), format: input.format, starts, malformed, casing }
}

fn Loading.line_count(self) -> Size { @starts[@starts.size - 1] }

fn Loading.whole_casing(self) -> Casing {
  has_capitals = @casings.any(casing => casing.has_capitals)
  has_smalls = @casings.any(casing => casing.has_smalls)
  if not (has_capitals and has_smalls) { return Casing { has_capitals, has_smalls, own: [] } }

  var own = List.filled(@line_count(), no_capitals)
  parallel.parts(edit own, @starts, (n, edit lines) => {
    casing = @casings[n]
    if casing.own.is_empty() {
      lines.fill(casing.of(0))
    } else {
      @malformed[n].spread(casing.own, edit lines)
    }
  })

  Casing { has_capitals, has_smalls, own }
}

fn Loading.add(edit self, pieces: [Piece], pattern: Pattern) {
  var bounds: List<Size> = [@line_count()]
  for n, piece in pieces { bounds.push(bounds[n] + piece.line_count) }
  @ids.grow_to(bounds[pieces.size], [0; id_size])
  blocks = parallel.map_parts(edit @ids, bounds, (n, edit lines) => {
    load(pieces[n].lines(), pattern, bounds[n], edit lines)
  })

  spec loaded = blocks
  prove every n, block in loaded {
    are_placed(lines_in(block.parts), @ids[bounds[n]..bounds[n + 1]], bounds[n])
  }

  prove every n, block in loaded {
    bounds[n] <= bounds[n + 1]
      and are_the_rest(block.malformed, lines_in(block.parts), bounds[n], bounds[n + 1])
  }

  for n, block in take blocks {
    invariant @starts.last() == bounds[n]
      and bounds[n] <= @ids.size
      and are_placed(lines_in(@parts), @ids[..bounds[n]], 0)

    prove lines_in(@parts + block.parts) == lines_in(@parts) + lines_in(block.parts)
    proof next_block_loses_none(
      @starts,
      @malformed,
      lines_in(@parts),
      bounds[n + 1],
      Frozen.of(block.malformed),
      lines_in(block.parts),
    )

    Loaded { parts, malformed, casing } = take block
    @starts.push(bounds[n + 1])
    @parts.append(parts)
    @malformed.push(Frozen.of(malformed))
    @casings.push(casing)
  }
}

type Loaded { parts: List<Part>, malformed: Malformed, casing: Casing }

// Decodes a block whose first line is at position `first`. `lines` has a place for each line.
fn load(text: [u8], pattern: Pattern, first: Size, edit lines: [Id]) -> Loaded {
  claim are_placed(lines_in(result.parts), lines, first)
  claim are_the_rest(result.malformed, lines_in(result.parts), first, first + lines.size)

  var block = Block(text, pattern)
  block.place_after(first)
  if block.last_number() != first + lines.size { panic("a block has its piece's lines") }

  block.malformed.spread(block.ids, edit lines)

  // The parts' lines are in order, since a later identifier has a higher number.
  proof numbers_rise(block.malformed, block.ids.size)
  parts = parts_of(block.ids, block.numbers())
  proof the_rest_are_malformed(block, lines_in(parts))
  Loaded { parts, malformed: block.malformed, casing: block.casing }
}

pub inline fn Payments.line(self, position: Size) -> Line {
  Line { number: position + 1, id: @index.ids[position], capitals: @casing.of(position) }
}

// Lists the lines whose positions aren't among `paired`.
pub fn Payments.without(self, take paired: Marks) -> Export {
  proved require every at: Int {
    if paired.holds(at) { has_position(@index.lines, at) }
  }

  claim result.line_count == @index.ids.size
  claim every remainder in result.remainders { remainder.is_true_of(@index.lines) }
  claim every number: Int {
    times_listed(result.remainders, number)
      == Int(1 <= number <= result.line_count and not (old paired).holds(number - 1))
  }

  spec only_paired = paired
  var listed = paired
  for n, malformed in @malformed {
    invariant every at: Size {
      listed.holds(at)
        == (only_paired.holds(at) or (at < @starts[n] and not has_position(@index.lines, at)))
    }

    mark_lines(edit listed, malformed)
  }

  remainders = parallel.filled_by(@malformed.size, n => @remainder(n, listed))
  prove every n, remainder in remainders {
    lists_unpaired(remainder, only_paired, @starts[n], @starts[n + 1])
  } by {
    prove are_the_rest(@malformed[n], @index.lines, @starts[n], @starts[n + 1])
  }

  prove every number: Int {
    times_listed(remainders, number)
      == Int(1 <= number <= @index.ids.size and not only_paired.holds(number - 1))
  } by {
    blocks_add_up(remainders, only_paired, @starts, number)
  }

  Export { format: @format, line_count: @index.ids.size, remainders }
}

fn mark_lines(edit marks: Marks, lines: Malformed) {
  claim every at: Size {
    marks.holds(at) == ((old marks).holds(at) or lines.numbers().has(at + 1))
  }

  for n in 0..lines.count() {
    invariant every at: Size {
      marks.holds(at) == ((old marks).holds(at) or lines.numbers()[..n].has(at + 1))
    }

    marks.add(lines.number(n) - 1)
  }
}

// Only an identifier's first line is ever paired, so every duplicate is among the rest.
fn Payments.remainder(self, block: Size, listed: Marks) -> Remainder {
  require block < @malformed.size
  proved require every at in 0..@index.ids.size {
    listed.holds(at) or has_position(@index.lines, at)
  }

  claim result.is_true_of(@index.lines)
  claim every number: Int {
    result.numbers().count_of(number)
      == @malformed[block].numbers().count_of(number)
        + Int(@starts[block] < number <= @starts[block + 1] and not listed.holds(number - 1))
  }

  positions = listed.missing(@starts[block], @starts[block + 1])
  prove every at in positions { has_position(@index.lines, at) } by {
    prove positions.count_of(at) > 0
  }

  firsts = first_positions(@index, positions)
  var unmatched = List<Line>(), duplicates = List<Duplicate>()
  unmatched.reserve_exact(positions.size)
  for i, position in positions {
    invariant every number: Int {
      numbers_of(unmatched).count_of(number)
          + duplicates.map(duplicate => Int(duplicate.line.number)).count_of(number)
        == if 1 <= number <= Size.largest() { positions[..i].count_of(number - 1) } else { 0 }
    }

    line = @line(position)
    if firsts[i] == position {
      unmatched.push(line)
    } else {
      duplicates.push(Duplicate { line, first_number: firsts[i] + 1 })
    }
  }

  Remainder { malformed: @malformed[block], duplicates, unmatched }
}

// For each of these lines, returns the position of the first that has its identifier.
fn first_positions(index: Index, positions: [Size]) -> List<Size> {
  proved require every at in positions { has_position(index.lines, at) }
  claim result.size == positions.size
  claim every i, at in positions { has_first_line(index.lines, result[i] + 1, index.ids[at]) }

  ids = positions.map(position => index.ids[position])
  pairs = pair_up(ids, index, unchanged_at).pairs

  // Unchanged, a line agrees with just those that have its identifier, and it's one of them itself.
  prove every id in ids {
    every line in index.lines { pays(line, id, unchanged_at) == (line.id == id) }
  } by {
    unchanged_means_equal(id, line.id)
  }

  proof none_is_skipped(pairs, ids.size, ids.size)
  pairs.map(pair => pair.payment_at)
}
