// One system's list of identifiers, with every line sorted into distinct, duplicate or malformed.
import cores
import ./block { Block }
import ./id { Line }
import ./id_set { IdSet, lookahead }
import ./pattern { Pattern }
import ./printer { Printer }
import ./source { Piece, Source }

// A core reads this many pieces in a row.
const run_size = 8

pub data Duplicate { line: Line, first_number: Size }

pub type Export {
  pub readonly printer: Printer,
  pub readonly distinct: IdSet,
  pub readonly first_lines: List<Line>,  // This has the line of each of the distinct identifiers.
  pub readonly duplicates: List<Duplicate>,
  pub readonly blocks: List<Block>,
}

pub fn Export.new(source: Source, pattern: Pattern) -> Export {
  var blocks = read_blocks(source, pattern), entries = List<Line>(), line_count: Size = 0
  entries.reserve(blocks.sum(block => block.ids.size))
  for edit block in blocks {
    block.place_after(line_count)
    line_count = block.last_number()
    for at in 0..block.ids.size { entries.push(block.line(at)) }
  }

  var distinct = IdSet.with_room(entries.size)
  var first_lines = List<Line>(), duplicates = List<Duplicate>()
  first_lines.reserve(entries.size)
  for i, entry in entries {
    if entries.get(i + lookahead) is some(later) { distinct.prefetch(later.id) }
    if distinct.add(entry.id) is some(earlier) {
      duplicates.push(Duplicate { line: entry, first_number: first_lines[earlier].number })
    } else {
      first_lines.push(entry)
    }
  }

  Export { printer: Printer(pattern), distinct, first_lines, duplicates, blocks }
}

pub fn Export.line_count(self) -> Size { @blocks.last()?.last_number() else 0 }

pub fn Export.malformed_count(self) -> Size { @blocks.sum(block => block.malformed.count()) }

fn read_blocks(source: Source, pattern: Pattern) -> List<Block> {
  numbers = List.filled_by(source.piece_count(), number => number)
  runs = cores.map(numbers.chunks(run_size).list(), run => {
    var piece = Piece()
    run.map(number => {
      source.read(number, edit piece)
      Block(piece.lines(), pattern)
    })
  })

  var blocks = List<Block>()
  for run in take runs { blocks.append(run) }
  blocks
}
