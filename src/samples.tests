// Identifiers for generated tests. Random ones would never match, so these come from a few families
// whose members are rearrangements of one another.
import ./arrangement { catalog }
import ./id { Id }
import ./id_set { IdSet }
import ./plain

// The symmetric families look the same under several arrangements, which makes ties.
pub table Family | bytes: Id {
  counting       | [0, 1, 2, 3, 4, 5, 6, 7, 8, 9, 10, 11, 12, 13, 14, 15]
  one_bit_off    | [0, 1, 2, 3, 4, 5, 6, 7, 8, 9, 10, 11, 12, 13, 14, 14]
  high           | [255, 254, 253, 252, 251, 250, 249, 248, 160, 161, 162, 163, 164, 165, 166, 167]
  small_number   | [0, 0, 0, 0, 0, 0, 0, 0, 0, 0, 0, 0, 0, 0, 1, 2]
  zero           | [0; 16]
}

pub data Sample { family: Family, rearranged: u8 }

pub fn Sample.id(self) -> Id {
  name = catalog[Int(@rearranged) % catalog.size].name
  var id = [u8(0); 16]
  id.copy_from(plain.rearrange(name, @family.bytes))
  id
}

pub fn set_of(ids: [Id]) -> IdSet {
  var set = IdSet.with_room(ids.size)
  for id in ids { _ = set.add(id) }
  set
}
