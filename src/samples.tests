// The patterns, identifiers and exports that tests share.
import codec
import random
import ./arrangement { catalog }
import ./id { Id }
import ./id_set { IdSet, Salt }
import ./index { Index }
import ./plain { Columns, Printed }
import ./shard { Part }

pub const bare = "x".repeat(32)
pub const dashed = "xxxxxxxx-xxxx-xxxx-xxxx-xxxxxxxxxxxx"

// Three identifiers that match only themselves, and other ways to print them.
pub const a = "000102030405060708090a0b0c0d0e0f"
pub const a_dashed = "00010203-0405-0607-0809-0a0b0c0d0e0f"
pub const a_as_guid = "030201000504070608090a0b0c0d0e0f"
pub const a_backward = "0F0E0D0C0B0A09080706050403020100"
pub const b = "101112131415161718191a1b1c1d1e1f"
pub const b_dashed = "10111213-1415-1617-1819-1a1b1c1d1e1f"
pub const b_as_guid = "131211101514171618191a1b1c1d1e1f"
pub const c = "202122232425262728292a2b2c2d2e2f"

// Random identifiers would never match, so generated tests take rearrangements of a few families.
// The symmetric ones look the same under several arrangements, which makes ties.
pub table Family | bytes: Id {
  counting       | [0, 1, 2, 3, 4, 5, 6, 7, 8, 9, 10, 11, 12, 13, 14, 15]
  one_bit_off    | [0, 1, 2, 3, 4, 5, 6, 7, 8, 9, 10, 11, 12, 13, 14, 14]
  high           | [255, 254, 253, 252, 251, 250, 249, 248, 160, 161, 162, 163, 164, 165, 166, 167]
  small_number   | [0, 0, 0, 0, 0, 0, 0, 0, 0, 0, 0, 0, 0, 0, 1, 2]
  zero           | [0; 16]
}

pub data Sample { family: Family, rearranged: u8 }

pub fn Sample.id(self) -> Id {
  name = catalog[Int(@rearranged) % catalog.size].name
  var id = [u8(0); 16]
  id.copy_from(plain.rearrange(name, @family.bytes))
  id
}

pub fn set_of(ids: [Id]) -> IdSet {
  var set = IdSet.with_room(ids.size, Salt())
  for id in ids { _ = set.add(id) }
  set
}

// A longer list starts with the same identifiers, here and in `one_family`.
pub fn random_ids(count: Size) -> List<Id> {
  var rng = random.new(1)
  List.filled_by(count, _ => {
    var id = [u8(0); 16]
    for edit byte in id { byte = u8(rng.below(256)) }
    id
  })
}

// Each is an arrangement of the one before.
pub fn one_family(count: Size) -> List<Id> {
  var rng = random.new(1), id = Family.counting.bytes
  List.filled_by(count, _ => {
    id.copy_from(plain.rearrange(catalog[rng.below(catalog.size)].name, id))
    id
  })
}

// Each identifier is on a line of its own, in parts of 50.
pub fn parts_of(ids: [Id]) -> List<Part> {
  numbers = List.filled_by(ids.size, at => Size(at + 1))
  numbers.chunks(50).list().flat_map(few => shard.parts_of(ids[few[0] - 1..][..few.size], few))
}

pub fn index_of(ids: [Id]) -> Index { Index(ids, parts_of(ids)) }

const patterns: List<List<u8>> = [
  bare.bytes,
  dashed.bytes,
  "\"{"x".repeat(31)}\",x".into_bytes(),
  concat(["Ab·", "xx:".repeat(16)]),
  concat([[0xef], "x".repeat(16), [0x96], "x".repeat(16), [0xa0]]),  // This isn't UTF-8.
]

// Prints an export in a style that `seed` chooses, with some lines repeated and some damaged.
pub fn print(ids: [Id], seed: u64) -> Printed {
  var rng = random.new(seed)
  pattern = patterns[rng.below(patterns.size)]
  capitals = rng.below(3)
  returns = rng.below(3)

  var bytes = List<u8>()
  if rng.below(4) == 0 { bytes.extend("\u{feff}") }
  for i, id in ids {
    digits = codec.hex(if rng.below(8) == 0 { ids[rng.below(i + 1)] } else { id })
    var line = copy pattern, used = 0
    for edit character in line {
      if character != 'x' { continue }
      character = if rng.below(2) < capitals { digits[used].upper_ascii() } else { digits[used] }
      used += 1
    }

    match rng.below(24) {
      0 => line.truncate(rng.below(line.size))
      1 => line[rng.below(line.size)] = u8(rng.below(256))
      2 => line.insert(rng.below(line.size + 1), "\r\n0"[rng.below(3)])
      else => {}
    }

    bytes.extend(line)
    bytes.extend(if rng.below(2) < returns { "\r\n" } else { "\n" })
  }

  if rng.below(2) == 0 { bytes.pop() }
  Printed { pattern, bytes }
}

const titles: List<Text> = ["id", "ID", "id ", "", "a, \"b\"", "two\r\nlines"]
const scraps: List<Text> = ["-1.5", "=", "é", " ", ",", "\"", "\r", "\n", "\r\n", "0".repeat(32)]

// Makes each line of an export a field of a CSV record, among others that `seed` chooses. Some
// records have too many fields, or too few.
pub fn as_csv(export: Printed, seed: u64) -> Printed {
  var rng = random.new(seed), names = copy titles
  rng.shuffle(edit names)
  names.truncate(1 + rng.below(names.size))
  id_at = rng.below(names.size)

  var bytes = List<u8>()
  if rng.below(4) == 0 { bytes.extend("\u{feff}") }
  add_record(edit bytes, names.map(name => name.bytes.list()), edit rng)
  header_size = bytes.size
  for line in export.bytes.split('\n') {
    var fields = List.filled_by(names.size, _ => {
      List.filled_by(rng.below(4), _ => scraps[rng.below(scraps.size)]).join("").into_bytes()
    })

    fields[id_at] = if rng.below(8) == 0 { line } else { line.strip_suffix("\r") else line }
    match rng.below(24) {
      0 => fields.truncate(rng.below(fields.size))
      1 => fields.insert(rng.below(fields.size + 1), [])
      else => {}
    }

    add_record(edit bytes, fields, edit rng)
  }

  if bytes.size > header_size and rng.below(2) == 0 { bytes.pop() }
  kept = List.filled_by(rng.below(4), _ => names[rng.below(names.size)])
  Printed { pattern: export.pattern, bytes, columns: Columns { id: names[id_at], kept } }
}

fn add_record(edit bytes: List<u8>, fields: [List<u8>], edit rng: random.Rng) {
  for at, field in fields {
    if at > 0 { bytes.push(',') }
    needs_quotes =
      field.starts_with("\"") or field.ends_with("\r") or field.has(',') or field.has('\n')
    if needs_quotes or rng.below(4) == 0 {
      bytes.extend(concat(["\"", field.replace("\"", "\"\""), "\""]))
    } else {
      bytes.extend(field)
    }
  }

  bytes.extend(if rng.below(2) == 0 { "\r\n" } else { "\n" })
}

pub fn plain_report(claims: Printed, payments: Printed, named: Size?) -> Map<Text, Text> {
  names = catalog.map(arrangement => arrangement.name)
  name = named.map(at => names[at])
  plain.report(names, claims, payments, name)
}
