// Vectors of 32 bytes, in two halves. In a `simd fn`, each function here is an instruction or two.

pub const lanes = 32
pub const half = lanes / 2
pub type Row = [u8; lanes]

// In a shuffle, this stands for a lane that takes no byte, and is zero.
pub const nowhere: u8 = 0x80

pub inline fn twice(bytes: [u8; half]) -> Row {
  claim every k in 0..lanes { result[k] == bytes[k % half] }

  var row = [u8(0); lanes]
  for k in 0..lanes { row[k] = bytes[k % half] }
  row
}

pub inline fn load_halves(bytes: [u8], first: Size, second: Size) -> Row {
  require first + half <= bytes.size, second + half <= bytes.size
  claim every k in 0..lanes {
    result[k] == bytes[if k < half { first + k } else { second + k - half }]
  }

  var row = [u8(0); lanes]
  for k in 0..half { row[k] = bytes[first + k] }
  for k in 0..half { row[half + k] = bytes[second + k] }
  row
}

pub inline fn store_halves(edit bytes: [u8], first: Size, second: Size, row: Row) {
  require first + half <= bytes.size, second + half <= bytes.size

  for k in 0..half { bytes[first + k] = row[k] }
  for k in 0..half { bytes[second + k] = row[half + k] }
}

// Each half takes bytes only from itself. This is the exact meaning of x86's vpshufb.
pub inline fn shuffle(row: Row, order: Row) -> Row {
  claim every k in 0..lanes {
    if order[k] < half {
      result[k] == row[k / half * half + order[k]]
    } else if order[k] == nowhere {
      result[k] == 0
    } else {
      true
    }
  }

  var moved = [u8(0); lanes]
  for k in 0..lanes {
    moved[k] = if order[k] >= nowhere { 0 } else { row[(k & half) + Int(order[k] & 15)] }
  }

  moved
}
