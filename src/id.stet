// An identifier's sixteen bytes, which are also one vector.

pub const id_size = 16
pub type Id = [u8; id_size]
