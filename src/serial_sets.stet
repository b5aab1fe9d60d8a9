// A set of serials that takes little room, however many are added.
import server/store
import ./serials { Serial }

// That's 27 years of a jump a day.
const usual_max_runs = 10_000

// Each row is a run of consecutive serials, from its key to its value.
pub type SerialSet { runs: store.Table<Serial, Serial> = store.Table() }

pub SerialSet is store.Tables

pub fn SerialSet.new() -> SerialSet { SerialSet {} }

pub fn SerialSet.is_empty(self) -> Bool { @runs.size() == 0 }

// No two runs overlap.
pub spec fn SerialSet.is_valid(self) -> Bool {
  every first: Serial, later: Serial {
    if @runs.row(first) is some(last) and first < later <= last { @runs.row(later) is none }
  }
}

pub spec fn SerialSet.covers(self, serial: Serial) -> Bool {
  any first: Serial { @runs.row(first) is some(last) and first <= serial <= last }
}

// Returns the last run that begins at this serial or below it.
fn SerialSet.run_for(self, serial: Serial) -> (Serial, Serial)? {
  claim if result is some((first, last)) { first <= serial and @runs.row(first) == last }
  claim every other: Serial {
    if other <= serial and @runs.row(other) is not none {
      result is some((first, _)) and other <= first
    }
  }

  @runs.all().through(serial).reversed().limit(1).to_list().first()
}

pub fn SerialSet.has(self, serial: Serial) -> Bool {
  claim if @is_valid() { result == @covers(serial) }

  @run_for(serial) is some((_, last)) and serial <= last
}

// Gives an empty set the serials from `first` to `last`, which may wrap around.
pub fn SerialSet.start_with(edit self, first: Serial, last: Serial) {
  proved require @is_empty()
  claim @is_valid()
  claim every serial: Serial { @covers(serial) == (serial -% first <= last -% first) }

  if first <= last { return @runs.put(first, last) }
  @runs.put(first, u32.max_value())
  @runs.put(0, last)
}

// Once there are `max_runs`, a run is stretched to reach the serial, and takes in those between.
pub fn SerialSet.add(edit self, serial: Serial, max_runs: Size = usual_max_runs) {
  claim if (old self).is_valid() { @is_valid() }

  // No serial is ever lost, and while there's room no other is gained.
  claim every other: Serial {
    if other == serial or (old self).covers(other) {
      @covers(other)
    } else {
      not @covers(other) or (old @runs).size() >= max_runs
    }
  }

  is_full = @runs.size() >= max_runs
  match @run_for(serial) {
    some((first, last)) if is_full or Int(serial) - 1 <= last => @runs.put(first, max(last, serial))
    none if is_full => @runs.put(0, serial)
    else => @runs.put(serial, serial)
  }
}

test "consecutive serials take one row" {
  var set = SerialSet.new()
  for serial in 5..100 { set.add(u32(serial)) }
  expect set.runs.size() == 1
  expect set.has(each(5, 99)) and not set.has(each(4, 100))
}

test "a set that's full stops growing, and loses nothing" (added: List<Serial>) {
  var set = SerialSet.new()
  for serial in added { set.add(serial, max_runs: 3) }
  expect set.runs.size() <= 4 and added.all(serial => set.has(serial))
}
