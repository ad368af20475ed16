// Vectors of 32 bytes, in two halves. In a `simd fn`, each function here is an instruction or two.

pub const lanes = 32
pub const half = lanes / 2
pub type Vector = [u8; lanes]

// In a shuffle, this stands for a lane that takes no byte, and is zero.
pub const nowhere: u8 = 0x80

pub inline fn twice(bytes: [u8; half]) -> Vector {
  claim every k in 0..lanes { result[k] == bytes[k % half] }

  var vector = [u8(0); lanes]
  for k in 0..lanes { vector[k] = bytes[k % half] }
  vector
}

pub inline fn load_halves(bytes: [u8], first: Size, second: Size) -> Vector {
  require first + half <= bytes.size, second + half <= bytes.size
  claim every k in 0..lanes {
    result[k] == bytes[if k < half { first + k } else { second + k - half }]
  }

  var vector = [u8(0); lanes]
  for k in 0..half { vector[k] = bytes[first + k] }
  for k in 0..half { vector[half + k] = bytes[second + k] }
  vector
}

pub inline fn store_halves(edit bytes: [u8], first: Size, second: Size, vector: Vector) {
  require first + half <= bytes.size, second + half <= bytes.size

  for k in 0..half { bytes[first + k] = vector[k] }
  for k in 0..half { bytes[second + k] = vector[half + k] }
}

// Each half takes bytes only from itself. This is the exact meaning of x86's vpshufb.
pub inline fn shuffle(vector: Vector, order: Vector) -> Vector {
  claim every k in 0..lanes {
    if order[k] < half {
      result[k] == vector[k / half * half + order[k]]
    } else if order[k] == nowhere {
      result[k] == 0
    } else {
      true
    }
  }

  var moved = [u8(0); lanes]
  for k in 0..lanes {
    moved[k] = if order[k] >= nowhere { 0 } else { vector[(k & half) + Int(order[k] & 15)] }
  }

  moved
}
