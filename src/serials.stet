// Serial numbers, which jump and wrap around, and the versions behind them, which don't.

pub const serial_count = 1 << 32

// What callers see. It goes forward with each update or release, and 4294967295 is followed by 0.
pub type Serial = u32

// Goes up by one with each update or release, and never wraps, so the server can compare and sort
// by it.
pub type Version = Int where it >= 0

// What a serial would be if it never wrapped: its version, plus all that were skipped on the way.
pub type Unwrapped = Int where it >= 0

pub fn serial_of(unwrapped: Unwrapped) -> Serial { u32(unwrapped % serial_count) }

expect serial_of(serial_count - 1) == 4_294_967_295
expect serial_of(serial_count) == 0

// Whether a serial was chosen, and isn't ahead by 1 to 2147483647, modulo 2^32.
pub spec fn is_behind(chosen: Serial?, current: Serial) -> Bool {
  chosen is some(serial)
    and not (1 <= (Int(serial) - Int(current)).floor_mod(4_294_967_296) <= 2_147_483_647)
}

// Whether `serial` comes after `current`, as DNS counts (RFC 1982).
pub fn is_ahead(serial: Serial, current: Serial) -> Bool {
  0 < serial -% current < serial_count / 2
}

expect is_ahead(each(4_294_967_295, 0, 2_147_483_645), 4_294_967_294)
expect not is_ahead(each(4_294_967_293, 4_294_967_294, 2_147_483_646), 4_294_967_294)
