// A set of serials, which takes one row for each run of consecutive ones.
import server/store
import ./serials { Serial }

// Each row is a run of consecutive serials, from its key to its value.
pub type SerialSet { runs: store.Table<Serial, Serial> = store.Table() }

pub SerialSet is store.Tables

pub fn SerialSet.new() -> SerialSet { SerialSet {} }

pub fn SerialSet.is_empty(self) -> Bool { @runs.size() == 0 }

// No two runs overlap.
pub spec fn SerialSet.is_valid(self) -> Bool {
  every first: Serial, later: Serial {
    if @runs.row(first) is some(last) and first < later <= last { @runs.row(later) is none }
  }
}

pub spec fn SerialSet.covers(self, serial: Serial) -> Bool {
  any first: Serial { @runs.row(first) is some(last) and first <= serial <= last }
}

// Returns the last run that begins at this serial or below it.
fn SerialSet.run_for(self, serial: Serial) -> (Serial, Serial)? {
  claim if result is some((first, last)) { first <= serial and @runs.row(first) == last }
  claim every other: Serial {
    if other <= serial and @runs.row(other) is not none {
      result is some((first, _)) and other <= first
    }
  }

  @runs.all().through(serial).reversed().limit(1).to_list().first()
}

pub fn SerialSet.has(self, serial: Serial) -> Bool {
  claim if @is_valid() { result == @covers(serial) }

  @run_for(serial) is some((_, last)) and serial <= last
}

// Gives an empty set the serials from `first` to `last`, which may wrap around.
pub fn SerialSet.start_with(edit self, first: Serial, last: Serial) {
  proved require @is_empty()
  claim @is_valid()
  claim every serial: Serial { @covers(serial) == (serial -% first <= last -% first) }

  if first <= last { return @runs.put(first, last) }
  @runs.put(first, u32.max_value())
  @runs.put(0, last)
}

pub fn SerialSet.add(edit self, serial: Serial) {
  claim if (old self).is_valid() { @is_valid() }
  claim every other: Serial {
    @covers(other) == (other == serial or (old self).covers(other))
  }

  match @run_for(serial) {
    some((first, last)) if Int(serial) - 1 <= last => @runs.put(first, max(last, serial))
    else => @runs.put(serial, serial)
  }
}

test "consecutive serials take one row" {
  var set = SerialSet.new()
  for serial in 5..100 { set.add(u32(serial)) }
  expect set.runs.size() == 1
  expect set.has(each(5, 99)) and not set.has(each(4, 100))
}

test "a set has just the serials that were added" (added: List<Serial>) {
  var set = SerialSet.new()
  for serial in added { set.add(serial) }
  for serial in added.flat_map(middle => [middle -% 1, middle, middle +% 1]) {
    expect set.has(serial) == added.has(serial)
  }
}
