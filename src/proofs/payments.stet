// Why no line of the payments is lost, or listed twice.
part of payments

proof fn the_rest_are_malformed(block: Block, lines: [Listing]) {
  require lines.size == block.ids.size
  require every at, line in lines { line.position == block.malformed.id_number(at) - 1 }

  spec start = block.first_number() - 1
  claim are_the_rest(block.malformed, lines, start, start + block.line_count())

  prove every number: Int {
    block.malformed.numbers().count_of(number)
      == Int(start < number <= start + block.line_count() and not has_position(lines, number - 1))
  } by {
    lines_are_numbered_once(block, number)
  }
}

proof fn next_block_loses_none(
  starts: [Size],
  malformed: [Frozen<Malformed>],
  lines: [Listing],
  end: Size,
  next: Frozen<Malformed>,
  added: [Listing],
) {
  require no_line_is_lost(starts, malformed, lines)

  spec start = starts[malformed.size]

  require start <= end, are_the_rest(next, added, start, end)
  require every line in lines { line.position < start }
  require every line in added { line.position >= start }

  claim no_line_is_lost(starts + [end], malformed + [next], lines + added)
}

// It lists each line in `start..end` that isn't paired, just once, and no other.
spec fn lists_unpaired(remainder: Remainder, paired: Marks, start: Size, end: Size) -> Bool {
  every number: Int {
    remainder.numbers().count_of(number)
      == Int(start < number <= end and not paired.holds(number - 1))
  }
}

proof fn blocks_add_up(remainders: [Remainder], paired: Marks, starts: [Size], number: Int) {
  require remainders.size < starts.size, starts[0] == 0
  require every n, remainder in remainders {
    starts[n] <= starts[n + 1] and lists_unpaired(remainder, paired, starts[n], starts[n + 1])
  }

  claim times_listed(remainders, number)
    == Int(1 <= number <= starts[remainders.size] and not paired.holds(number - 1))

  if remainders.size > 0 {
    last = remainders.size - 1
    blocks_add_up(remainders[..last], paired, starts, number)
    prove lists_unpaired(remainders[last], paired, starts[last], starts[last + 1])
  }
}

proof fn none_is_skipped(pairs: [Pair], total: Size, count: Size) {
  require is_in_order(pairs), count <= total
  require every at in 0..total {
    any pair in pairs { pair.claim_at == at }
  }

  claim count <= pairs.size and every at in 0..count { pairs[at].claim_at == at }

  if count > 0 { none_is_skipped(pairs, total, count - 1) }
}
