// The payments export, which is the only one that's held in memory.
import cores
import parallel
import ./arrangement { unchanged }
import ./block { Block, block_capacity }
import ./export { Duplicate, Export, Remainder }
import ./id { Capitals, all_capitals }
import ./index { Index, Part }
import ./marks { Marks }
import ./pairing { pair_up }
import ./pattern { Pattern }
import ./printer { Printer }
import ./source { Piece, Source }

// A core reads this many pieces in a row.
const run_size = 8

pub type Payments {
  pub readonly index: Index,
  pub readonly printer: Printer,
  strides: List<Stride>,
}

// Payments are printed in no order, so what it takes is kept small enough to stay in the cache. A
// stride is this many positions. It's regular if they share a case, and have at most one malformed
// line among them, which comes just before the one at `gap`.
const stride_size = 128

type Stride {
  first_number: u32 = 0,
  gap: u8 = 0,
  is_capital: Bool = false,
  is_regular: Bool = false,
}

pub fn Payments.new(source: Source, pattern: Pattern) -> Payments {
  numbers = List.filled_by(source.piece_count(), number => number)
  runs = cores.map(numbers.chunks(run_size).list(), run => {
    var piece = Piece()
    run.map(number => {
      source.read(number, edit piece)
      Part(Block(piece.lines(), pattern))
    })
  })

  var parts = List<Part>()
  for run in take runs { parts.append(run) }
  index = Index(parts)
  strides = parallel.filled_by(index.position_limit() / stride_size, n => {
    Stride(index.blocks[n * stride_size / block_capacity], n * stride_size % block_capacity)
  })

  Payments { index, printer: Printer(pattern), strides }
}

fn Stride.new(block: Block, start: Size) -> Stride {
  first_number = u32.of(block.malformed.number_of_id(start)) else return Stride {}
  gaps = block.malformed.gaps_between(start, start + stride_size)
  if gaps.size > 1 or block.has_both_cases() { return Stride {} }

  gap = if gaps is [only] { only - start } else { stride_size }
  Stride {
    first_number,
    gap: u8(gap),
    is_capital: block.shared_capitals == all_capitals,
    is_regular: true,
  }
}

// Returns the number and the capitals of the line at `position`.
pub inline fn Payments.printing_of(self, position: Size) -> (Size, Capitals) {
  stride = @strides[position / stride_size]
  if not stride.is_regular { return @irregular_printing_of(position) }

  at = position % stride_size
  (
    Int(stride.first_number) + at + Int(at >= stride.gap),
    all_capitals * u32(Int(stride.is_capital)),
  )
}

fn Payments.irregular_printing_of(self, position: Size) -> (Size, Capitals) {
  block = @index.blocks[position / block_capacity]
  at = position % block_capacity
  (block.malformed.number_of_id(at), block.capitals(at))
}

// Lists the lines whose positions aren't among `paired`.
pub fn Payments.without(self, paired: Marks) -> Export {
  Export {
    printer: @printer,
    line_count: @index.line_count(),
    remainders: parallel.filled_by(@index.blocks.size, number => @remainder(number, paired)),
  }
}

// Only an identifier's first line is ever paired, so every duplicate is among the rest.
fn Payments.remainder(self, number: Size, paired: Marks) -> Remainder {
  block = @index.blocks[number]
  start = number * block_capacity
  lines = paired.missing(start, block.ids.size).map(position => block.line(position - start))
  ids = lines.map(line => line.id)

  var remainder = Remainder { malformed: block.malformed }
  remainder.unmatched.reserve_exact(lines.size)
  for first in pair_up(ids, @index, @index.candidates(ids), unchanged) {
    line = lines[first.claim_at]
    first_number = @index.line_at(first.payment_at).number
    if first_number == line.number {
      remainder.unmatched.push(line)
    } else {
      remainder.duplicates.push(Duplicate { line, first_number })
    }
  }

  remainder
}
