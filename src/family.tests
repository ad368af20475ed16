import ./arrangement { catalog }

test "no arrangement changes an identifier's hash" (id: Id) {
  hashes = family_hashes(catalog.map(arrangement => arrangement.apply(id)))
  expect hashes == family_hashes([id]).repeat(catalog.size)
}

test "an identifier's neighbors don't change its hash" (ids: List<Id>) {
  expect family_hashes(ids) == ids.flat_map(id => family_hashes([id]))
}
