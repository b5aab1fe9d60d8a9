// Serial numbers, which wrap around, and the versions behind them, which don't.

pub const serial_count = 1 << 32

// What callers see. It goes up by one with each update, and 4294967295 is followed by 0.
pub type Serial = u32

// Counts as the serial does, but never wraps, so the server can compare and sort by it.
pub type Version = Int where it >= 0

pub fn serial_of(version: Version) -> Serial { u32(version % serial_count) }

expect serial_of(serial_count - 1) == 4_294_967_295
expect serial_of(serial_count) == 0
