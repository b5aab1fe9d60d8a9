// Serial numbers, which wrap around, and the versions behind them, which don't.

pub const serial_count = 1 << 32

// What callers see. It goes up by one with each update, and 4294967295 is followed by 0.
pub type Serial = u32

// Counts as the serial does, but never wraps, so the server can compare and sort by it.
pub type Version = Int where it >= 0

pub fn serial_of(version: Version) -> Serial { u32(version % serial_count) }

// Returns the latest version in `oldest..=newest` that has this serial. Serials are never compared
// for order, so it doesn't matter where they wrap.
pub fn version_of(serial: Serial, oldest: Version, newest: Version) -> Version? {
  // It's never a version with another serial, or one outside the range.
  claim if result is some(found) {
    oldest <= found <= newest and found % 4_294_967_296 == serial
  }

  // No version in the range is overlooked.
  claim every version in oldest..=newest {
    if version % 4_294_967_296 == serial { result is some(found) and found >= version }
  }

  age = Int(serial_of(newest) -% serial)
  if age <= newest - oldest { newest - age } else { none }
}

expect serial_of(serial_count - 1) == 4_294_967_295
expect serial_of(serial_count) == 0

test "a serial is found on either side of a wrap" {
  (oldest, newest) = (serial_count - 2, serial_count + 1)
  expect version_of(4_294_967_294, oldest, newest) == oldest
  expect version_of(1, oldest, newest) == newest
  expect version_of(each(4_294_967_293, 2, 1 << 31), oldest, newest) is none
}
