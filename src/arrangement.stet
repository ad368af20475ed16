// The catalog of group reversals, each of which is one shuffle.
import masks
import ./id { Id, id_size }

type Position = u8 where it < id_size

// Reversing twice changes nothing, so an arrangement turns a payment's identifier into a claim's,
// and a claim's into a payment's.
pub type Arrangement {
  pub readonly name: Text,
  pub readonly sources: [Position; id_size],  // This says where each byte of the result comes from.
} where every k in 0..id_size { sources[sources[k]] == k }

pub proof fn only_one_agrees(arrangement: Arrangement, a: Id, b: Id, into: Id) {
  require arrangement.agrees(a, into), arrangement.agrees(b, into)
  claim a == b
}

pub inline fn Arrangement.apply(self, id: Id) -> Id {
  claim every k in 0..id_size { result[k] == id[Int(@sources[k])] }

  var moved = [u8(0); id_size]
  for k in 0..id_size { moved[k] = id[Int(@sources[k])] }
  moved
}

// All sixteen bytes agree after rearranging.
pub spec fn Arrangement.agrees(self, from: Id, into: Id) -> Bool {
  every k in 0..16 { into[k] == from[Int(@sources[k])] }
}

pub inline fn Arrangement.turns(self, from: Id, into: Id) -> Bool {
  claim result == @agrees(from, into)

  moved = @apply(from)
  masks.bitmask_x16(k => moved[k] == into[k]) == 0xffff
}

// The bytes from `start` up to `end`, which isn't included.
data Group { start: Size, end: Size }

// A system that stores an identifier as several integers may print any of them backward.
const integer_layouts: List<List<Size>> = [
  [4, 2, 2, 2, 6],  // the groups that a UUID is printed in
  [4, 2, 2, 8],     // the fields of a Microsoft GUID
  [4, 4, 4, 4],
  [8, 8],
  [16],
]

// No two of these move the bytes in the same way, or they would always tie.
pub const catalog: List<Arrangement> = build_catalog()

pub const unchanged_at = 0

pub fn position_named(name: Str) -> Size? {
  claim (result is none) == every arrangement in catalog { arrangement.name != name }
  claim if result is some(at) { at < catalog.size and catalog[at].name == name }

  catalog.find_where(arrangement => arrangement.name == name)
}

pub proof fn unchanged_means_equal(a: Id, b: Id) {
  claim catalog[unchanged_at].agrees(a, b) == (a == b)
}

fn build_catalog() -> List<Arrangement> {
  var choices = Set<List<Group>>()
  for sizes in integer_layouts { choices.extend(subsets(groups_of(sizes))) }
  choices.add(groups_of([2; 8]))  // Swapping the bytes of 16-bit words is done to all or none.
  choices.map(groups => reversing(groups))
}

fn groups_of(sizes: [Size]) -> List<Group> {
  List.filled_by(sizes.size, i => Group { start: sizes[..i].sum(), end: sizes[..i + 1].sum() })
}

fn subsets(groups: [Group]) -> List<List<Group>> {
  var found: List<List<Group>> = [[]]
  for group in groups {
    with_group = found.map(subset => subset + [group])
    found.append(with_group)
  }

  found
}

fn reversing(groups: [Group]) -> Arrangement {
  var sources: [Position; id_size] = [0; id_size]
  for k in 0..id_size { sources[k] = u8(k) }
  for group in groups { sources[group.start..group.end].reverse() }

  ranges = groups.map(group => "{group.start + 1}-{group.end}").join(" ")
  Arrangement { name: if groups.is_empty() { "unchanged" } else { "reverse {ranges}" }, sources }
}
