// What the report says of one system's export, apart from the lines that were paired.
import ./block { Malformed }
import ./format { Format }
import ./id { Id, Line }
import ./shard { Listing }

pub data Export { format: Format, line_count: Size, remainders: List<Remainder> }

// The lines of one block that weren't paired, in order.
pub data Remainder {
  malformed: Frozen<Malformed>,
  duplicates: List<Duplicate> = [],
  unmatched: List<Line> = [],
}

pub data Duplicate { line: Line, first_number: Size }

pub fn Export.malformed_count(self) -> Size { @remainders.sum(each => each.malformed.count()) }

pub fn Export.duplicate_count(self) -> Size { @remainders.sum(each => each.duplicates.size) }

pub fn Export.unmatched_count(self) -> Size { @remainders.sum(each => each.unmatched.size) }

pub spec fn numbers_of(lines: [Line]) -> [Int] { lines.map(line => Int(line.number)) }

pub spec fn Remainder.numbers(self) -> [Int] {
  numbers_of(@unmatched)
    + @duplicates.map(duplicate => Int(duplicate.line.number))
    + @malformed.numbers()
}

// How often a line is listed as left over, a duplicate or malformed.
pub spec fn times_listed(remainders: [Remainder], number: Int) -> Int {
  remainders.sum(remainder => remainder.numbers().count_of(number))
}

// Each line is listed once, here or among the numbers of those that were `paired`.
pub spec fn Export.lists_each_line_once(self, paired: [Int]) -> Bool {
  paired.all(number => 1 <= number <= @line_count) and every number: Int {
    paired.count_of(number) + times_listed(@remainders, number) == Int(1 <= number <= @line_count)
  }
}

pub spec fn has_line(lines: [Listing], number: Int, id: Id) -> Bool {
  any line in lines { line.position + 1 == number and line.id == id }
}

pub spec fn has_first_line(lines: [Listing], number: Int, id: Id) -> Bool {
  has_line(lines, number, id)
    and every line in lines { line.id != id or line.position + 1 >= number }
}

// A leftover is the first of `lines` with its identifier. A duplicate is a later one, and names the
// first.
pub spec fn Remainder.is_true_of(self, lines: [Listing]) -> Bool {
  (every line in @unmatched { has_first_line(lines, line.number, line.id) })
    and every duplicate in @duplicates { duplicate.is_true_of(lines) }
}

pub spec fn Duplicate.is_true_of(self, lines: [Listing]) -> Bool {
  has_line(lines, @line.number, @line.id)
    and has_first_line(lines, @first_number, @line.id)
    and @first_number < @line.number
}

// The lines that are neither malformed nor duplicates.
pub spec fn Export.distinct_lines(self) -> Int {
  @line_count
    - @remainders.sum(each => each.malformed.numbers().size)
    - @remainders.sum(each => each.duplicates.size)
}

pub spec fn Export.leftover_lines(self) -> Int { @remainders.sum(each => each.unmatched.size) }

pub proof fn counts_add_up(export: Export, paired: [Int]) {
  require export.lists_each_line_once(paired)
  claim paired.size + export.leftover_lines() == export.distinct_lines()

  listed = numbers_in(export.remainders)
  all = range_list(1, export.line_count + 1)
  prove every number in paired + listed + all {
    (paired + listed).count_of(number) == all.count_of(number)
  } by {
    range_has_each_once(export.line_count, number)
  }

  permutation_size(paired + listed, all)
}

spec fn numbers_in(remainders: [Remainder]) -> [Int] {
  claim every number in result { 0 <= number <= Int.max_value() }
  claim every number: Int { result.count_of(number) == times_listed(remainders, number) }
  claim result.size
    == remainders.sum(each => each.unmatched.size)
      + remainders.sum(each => each.duplicates.size)
      + remainders.sum(each => each.malformed.numbers().size)

  last = remainders.last() else return []
  numbers_in(remainders[..remainders.size - 1]) + last.numbers()
}

proof fn range_has_each_once(last: Size, number: Int) {
  claim range_list(1, last + 1).count_of(number) == Int(1 <= number <= last)

  if last > 0 { range_has_each_once(last - 1, number) }
}
