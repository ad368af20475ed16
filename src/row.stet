// Vectors of 16 bytes. In a `simd fn`, each function here is one instruction.

pub const lanes = 16
pub type Row = [u8; lanes]

// In a shuffle, this stands for a lane that takes no byte, and is zero.
pub const nowhere: u8 = 0x80

pub inline fn load(bytes: [u8], at: Size) -> Row {
  require at + lanes <= bytes.size

  var row = [u8(0); lanes]
  for k in 0..lanes { row[k] = bytes[at + k] }
  row
}

pub inline fn store(edit bytes: [u8], at: Size, row: Row) {
  require at + lanes <= bytes.size

  for k in 0..lanes { bytes[at + k] = row[k] }
}

// This is the exact meaning of x86's pshufb.
pub inline fn shuffle(row: Row, order: Row) -> Row {
  var moved = [u8(0); lanes]
  for k in 0..lanes {
    moved[k] = if order[k] >= nowhere { 0 } else { row[Int(order[k] & 15)] }
  }

  moved
}
