// What a transfer sends.
import ./differences { Checksum, Difference }
import ./records { Name }
import ./serials { Version }
import ./zone { Zone }

// The pages aren't stored. They're worked out from the history, and come out the same each time.
pub data Plan {
  target: Version,
  checksum: Checksum,  // of the zone at `target`
  size: Size,          // of the record lines in all of the pages
}

pub fn full_copy(zone: Zone) -> Plan {
  Plan { target: zone.version, checksum: zone.summary.checksum, size: zone.summary.size }
}

// Visits what's sent for each name after `after`, until `visit` returns false.
pub fn Plan.walk(self, zone: Zone, after: Name?, visit: fn(Difference) -> Bool) {
  zone.walk_names(@target, after, visit)
}
