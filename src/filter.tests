import random
import ./arrangement { catalog }

test "an identifier that was added passes, in the block of any rearrangement of it" (
  ids: List<Id>,
) {
  filter = Filter(ids)
  for id in ids {
    for arrangement in catalog { expect filter.block_of(arrangement.apply(id)).may_have(id) }
  }
}

// A filter that passed everything would give the right answers too, but slowly.
test "fewer than one wrong arrangement in a thousand passes" {
  var rng = random.new(1)
  ids = List.filled_by(1000, _ => {
    var id = [u8(0); 16]
    for edit byte in id { byte = u8(rng.below(256)) }
    id
  })

  filter = Filter(ids)
  wrong = catalog.filter(arrangement => arrangement.name != "unchanged")
  passed =
    ids.sum(id => wrong.count(arrangement => filter.block_of(id).may_have(arrangement.apply(id))))
  expect passed * 1000 < ids.size * wrong.size
}
