// An identifier's sixteen bytes, which are also one vector.

pub const id_size = 16
pub type Id = [u8; id_size]

// Bit k is set if digit k was printed as a capital. The bit of a digit from 0 to 9 means nothing.
pub type Capitals = u32
pub const no_capitals: Capitals = 0
pub const all_capitals: Capitals = 0xffff_ffff

// All that it takes to print a line again, given its pattern. Numbers count from 1, and in a
// CSV export they count records, as format.stet explains.
pub data Line { number: Size, id: Id, capitals: Capitals }
