import ./block { Block }
import ./dry_run { input_of }
import ./ledger { Ledger }
import ./pattern { Pattern }
import ./plain { Printed }
import ./samples { a, b, bare }

test "pairs keep their line numbers where those get too long for the quick printer" {
  pattern = Pattern(bare)
  text = "{a}\n{b}\n"
  paid = Payments(input_of(:payments, Printed { pattern: bare.bytes, bytes: text.bytes }))
  last = short_limit + each(-1, 0, 1)
  var claims = Block(text, pattern), out = List<u8>()
  claims.place_after(last - 2)
  comparison = Ledger(paid.index, unchanged_at).compare(claims, paid.index)
  put_rows(edit out, comparison, Format.of_lines(:claims, pattern), paid)
  expect out == "{last - 1},{a},1,{a}\n{last},{b},2,{b}\n".bytes
}
