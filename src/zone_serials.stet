// Which serial each version has, and which versions have a serial.
part of zone

pub fn Zone.serial(self) -> Serial { serial_of(@version + @summary.skipped) }

fn Zone.unwrapped_at(self, version: Version) -> Unwrapped { version + @summary_at(version).skipped }

pub fn Zone.serial_at(self, version: Version) -> Serial {
  claim @has_serial(version, result)

  serial_of(@unwrapped_at(version))
}

// Returns the versions held that have this serial. Each time round, at most one has it.
pub fn Zone.versions_with(self, serial: Serial) -> List<Version> {
  claim every version: Version {
    if @is_valid() { result.has(version) == @has_serial(version, serial) }
  }

  first = @unwrapped_at(@oldest)
  var found = List<Version>()
  var wanted = @unwrapped_at(@version) - Int(@serial() -% serial)
  while wanted >= first {
    invariant wanted.floor_mod(4_294_967_296) == serial
    invariant every version: Version {
      if @is_valid() {
        found.has(version)
          == (@has_serial(version, serial)
            and @summary_of(version) is some(summary)
            and version + summary.skipped > wanted)
      }
    }

    if @version_at(wanted) is some(version) { found.push(version) }
    wanted -= serial_count
  }

  found
}

// Unwrapped serials rise with the versions, so a binary search finds one, and no index is needed.
fn Zone.version_at(self, wanted: Unwrapped) -> Version? {
  claim every version: Version {
    if @is_valid() { (result == version) == @has_unwrapped(version, wanted) }
  }

  var low = @oldest, high = @version
  while low < high {
    invariant every version: Version {
      if @is_valid() and @has_unwrapped(version, wanted) { low <= version <= high }
    }

    middle = low + (high - low) / 2
    if @unwrapped_at(middle) < wanted { low = middle + 1 } else { high = middle }
  }

  if @unwrapped_at(low) == wanted { low } else { none }
}
