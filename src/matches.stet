// The cross-reference, whose rows are printed a block at a time as the claims are read.
import ./arrangement { Arrangement, catalog, unchanged_at }
import ./format { Format }
import ./ledger { Comparison }
import ./numbers { digits_of_each, short_limit }
import ./payments { Payments }
import ./printer { Printer }

pub const file_name = "matches.csv"

pub fn header(claims: Format, payments: Format) -> List<u8> {
  require claims.side is :claims, payments.side is :payments

  concat([
    "claim_line,claim_id,payment_line,payment_id",
    claims.headings(),
    payments.headings(),
    "\n",
  ])
}

// Replaces what's in `out` with a block's rows. `format` is the claims'.
pub fn put_rows(edit out: List<u8>, comparison: Comparison, format: Format, payments: Payments) {
  proved require comparison.payment_lines == payments.index.lines

  arrangement = catalog[comparison.arrangement_at else unchanged_at]
  (last_claim, last_payment) = (comparison.claims.last_number(), payments.index.ids.size)
  has_csv = format.is_csv() or payments.format.is_csv()
  has_one_case = comparison.claims.casing.own.is_empty() and payments.casing.own.is_empty()
  row_room = format.room(last_claim) + payments.format.room(last_payment)
  kept_size = if has_csv { kept_size_of(comparison, format, payments) } else { 0 }
  out.grow_to(comparison.pairs.size * row_room + kept_size + format.printer.short_room(), 0)
  size = if max(last_claim, last_payment) < short_limit and has_one_case and not has_csv {
    put_usual_rows(edit out, comparison, format.printer, payments, arrangement)
  } else {
    put_any_rows(edit out, comparison, format, payments)
  }

  out.truncate(size)
}

fn kept_size_of(comparison: Comparison, format: Format, payments: Payments) -> Size {
  comparison.pairs.sum(pair => {
    format.kept_size(comparison.claims.line(pair.claim_at).number)
      + payments.format.kept_size(pair.payment_at + 1)
  })
}

simd fn put_any_rows(
  edit out: [u8],
  comparison: Comparison,
  format: Format,
  payments: Payments,
) -> Size {
  paid = comparison.pairs.map(pair => payments.line(pair.payment_at))
  var end: Size = 0
  for i, pair in comparison.pairs {
    claimed = comparison.claims.line(pair.claim_at)
    end = format.put(edit out, end, claimed, ',')
    end = payments.format.put(edit out, end, paid[i], '\n')
    end = format.add_kept(edit out, end, claimed.number)
    end = payments.format.add_kept(edit out, end, paid[i].number)
  }

  end
}

simd fn put_usual_rows(
  edit out: [u8],
  comparison: Comparison,
  printer: Printer,
  payments: Payments,
  arrangement: Arrangement,
) -> Size {
  // This never reads a payment, so a wrong pair would look right in the report.
  proved require every pair in comparison.pairs {
    comparison.claims.ids.get(pair.claim_at) is some(claimed)
      and payments.index.ids.get(pair.payment_at) is some(paid)
      and arrangement.agrees(claimed, paid)
  }

  claims = comparison.claims
  claim_numbers = digits_of_each(claims.numbers().map(number => u32(number)))
  paid_numbers = digits_of_each(comparison.pairs.map(pair => u32(pair.payment_at + 1)))
  (claim_capitals, paid_capitals) = (claims.casing.of(0), payments.casing.of(0))
  (claim_room, paid_room) = (printer.short_room(), payments.format.printer.short_room())
  var end = 0
  for i, pair in comparison.pairs {
    edit row = out[end..][..claim_room + paid_room]
    id = claims.ids[pair.claim_at]
    middle = printer.put_short(
      edit row[..claim_room],
      claim_numbers[pair.claim_at],
      id,
      claim_capitals,
      ',',
    )

    // Rearranging the claim gives the payment's bytes without a cache miss.
    paid_id = arrangement.apply(id)
    edit rest = row[middle..][..paid_room]
    end += middle
      + payments.format.printer.put_short(edit rest, paid_numbers[i], paid_id, paid_capitals, '\n')
  }

  end
}
