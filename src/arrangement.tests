import codec
import ./plain
import ./samples { Family }

const counting = Family.counting.bytes

fn moved_by(name: Str) -> Text? {
  arrangement = try catalog.first_where(arrangement => arrangement.name == name)
  codec.hex(arrangement.apply(counting))
}

test "the catalog has the well-known reversals" {
  expect moved_by("unchanged") == "000102030405060708090a0b0c0d0e0f"
  expect moved_by("reverse 1-4 5-6 7-8") == "030201000504070608090a0b0c0d0e0f"
  expect moved_by("reverse 1-4 5-6 7-8 9-10 11-16") == "030201000504070609080f0e0d0c0b0a"
  expect moved_by("reverse 5-6 9-16") == "00010203050406070f0e0d0c0b0a0908"
  expect moved_by("reverse 1-4 5-8 9-12 13-16") == "03020100070605040b0a09080f0e0d0c"
  expect moved_by("reverse 1-8 9-16") == "07060504030201000f0e0d0c0b0a0908"
  expect moved_by("reverse 1-16") == "0f0e0d0c0b0a09080706050403020100"
  expect moved_by("reverse 1-2 3-4 5-6 7-8 9-10 11-12 13-14 15-16")
    == "010003020504070609080b0a0d0c0f0e"
}

test "the catalog has 58 arrangements, and no two are alike" {
  expect catalog.size == 58
  expect catalog[unchanged_at].name == "unchanged"
  expect Set.of(catalog.map(arrangement => arrangement.apply(counting))).size == 58
}

test "each arrangement does what its name says, and undoes itself" {
  for arrangement in catalog {
    moved = arrangement.apply(counting)
    expect moved.list() == plain.rearrange(arrangement.name, counting)
    expect arrangement.apply(moved) == counting
  }
}
