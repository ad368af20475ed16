// The payments export, which is the only one that's held in memory.
import cores
import parallel
import ./arrangement { unchanged }
import ./block { Block, block_capacity }
import ./export { Duplicate, Export, Remainder }
import ./index { Index, Part }
import ./marks { Marks }
import ./pairing { pair_up }
import ./pattern { Pattern }
import ./printer { Printer }
import ./source { Piece, Source }

// A core reads this many pieces in a row.
const run_size = 8

pub type Payments { pub readonly index: Index, pub readonly printer: Printer }

pub fn Payments.new(source: Source, pattern: Pattern) -> Payments {
  numbers = List.filled_by(source.piece_count(), number => number)
  runs = cores.map(numbers.chunks(run_size).list(), run => {
    var piece = Piece()
    run.map(number => {
      source.read(number, edit piece)
      Part(Block(piece.lines(), pattern))
    })
  })

  var parts = List<Part>()
  for run in take runs { parts.append(run) }
  Payments { index: Index(parts), printer: Printer(pattern) }
}

// Lists the lines whose positions aren't among `paired`.
pub fn Payments.without(self, paired: Marks) -> Export {
  Export {
    printer: @printer,
    line_count: @index.line_count(),
    remainders: parallel.filled_by(@index.blocks.size, number => @remainder(number, paired)),
  }
}

// Only an identifier's first line is ever paired, so every duplicate is among the rest.
fn Payments.remainder(self, number: Size, paired: Marks) -> Remainder {
  block = @index.blocks[number]
  start = number * block_capacity
  lines = paired.missing(start, block.ids.size).map(position => block.line(position - start))
  ids = lines.map(line => line.id)

  var remainder = Remainder { malformed: block.malformed }
  remainder.unmatched.reserve_exact(lines.size)
  for first in pair_up(ids, @index, @index.candidates(ids), unchanged) {
    line = lines[first.claim_at]
    first_number = @index.line_at(first.payment_at).number
    if first_number == line.number {
      remainder.unmatched.push(line)
    } else {
      remainder.duplicates.push(Duplicate { line, first_number })
    }
  }

  remainder
}
