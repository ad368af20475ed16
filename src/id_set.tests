import ./samples

fn id_of(low: u64, high: u64) -> Id {
  var id = [u8(0); 16]
  id.store_le64(0, low)
  id.store_le64(8, high)
  id
}

const no_salt = Salt { bits: 0 }

type Few = u8 where it < 6

test "agrees with a plain list" (halves: List<(Few, Few)>) {
  var set = IdSet.with_room(halves.size, Salt()), model = List<Id>()
  for (low, high) in halves {
    id = id_of(low, high)
    expect set.find(id) == model.find(id)
    expect set.add(id) == model.find(id)
    model.push_unique(id)
  }

  expect set.ids == model
  for position, id in model { expect set.find(id) == position }
}

test "a set with no room finds nothing" {
  expect IdSet.with_room(0, Salt()).find(id_of(0, 0)) is none
}

test "identifiers with the same hash are told apart" {
  colliding = List.filled_by(31, i => id_of(splitmix.mix(u64(i)) ^ 7, u64(i)))
  expect colliding.all(id => no_salt.hash(id) == no_salt.hash(colliding[0]))

  var set = IdSet.with_room(colliding.size, no_salt)
  for id in colliding { expect set.add(id) is none }
  for position, id in colliding { expect set.find(id) == position }
}

test "a probe goes on from the last slot to the first" {
  var set = IdSet.with_room(3, no_salt)
  last = set.low_bits()
  ids = List.filled_by(200, i => id_of(u64(i), 0)).filter(id => (no_salt.hash(id) & last) == last)
  for id in ids[..3] { expect set.add(id) is none }
  for position, id in ids[..3] { expect set.find(id) == position }
  expect set.find(ids[3]) is none
}

// Returns the identifiers that are in the first eighth of the slots.
fn IdSet.neighbors(self) -> List<Id> {
  @slots[..@slots.size / 8]
    .filter(held => held != empty_slot)
    .map(held => @ids[Int(held & @low_bits()) - 1])
}

// Otherwise an export could be made of neighbors, and each probe would have to pass them all.
test "identifiers that are neighbors in one set are scattered in the next" (start: Id, place: u8) {
  ids = List.filled_by(1000, n => {
    var id = start
    id.store_le16(place % 15, u16(n))
    id
  })

  (first, second) = (samples.set_of(ids).neighbors(), samples.set_of(ids).neighbors())
  expect first.count(id => second.has(id)) < first.size / 2
}
