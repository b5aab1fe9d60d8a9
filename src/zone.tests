// Publishes the lines as one update, at whatever serial the zone has.
pub fn update(edit zone: Zone, lines: [Text]) {
  edits = lines.map(line => records.edit_of(line))
  zone.publish(zone.serial(), edits.map(change => change))
}

// Publishes each text as one update, whose lines are separated by commas.
fn zone_after(updates: [Str]) -> Zone {
  var zone = Zone.new()
  for text in updates {
    update(edit zone, text.split(',').map(line => copy line.trim()))
  }

  zone
}

fn Zone.listing(self, version: Version, after: Name? = none) -> List<Text> {
  page = @full_page(version, after, pages.max_page_size)
  page.entries.flat_map(entry => entry.added.map(record => "{entry.name} {record}"))
}

test "the zone can be read as it was at each version" {
  zone = zone_after([
    "+ b 1 NS x, + c 1 NS x",
    "- b 1 NS x, + a 1 NS x",
    "+ c 1 NS y",
    "+ b 1 NS z, - c 1 NS x, - c 1 NS y",
  ])
  expect zone.listing(0).is_empty()
  expect zone.listing(1) == ["b 1 NS x", "c 1 NS x"]
  expect zone.listing(2) == ["a 1 NS x", "c 1 NS x"]
  expect zone.listing(3) == ["a 1 NS x", "c 1 NS x", "c 1 NS y"]
  expect zone.listing(4) == ["a 1 NS x", "b 1 NS z"]
}

test "a full copy resumes after any name, even one that begins another or has since gone" {
  zone = zone_after(["+ a 1 NS x, + a.b 1 NS x, + ab 1 NS x", "- a 1 NS x, - a.b 1 NS x"])
  expect zone.listing(1, "a") == ["a.b 1 NS x", "ab 1 NS x"]
  expect zone.listing(1, "a.b") == ["ab 1 NS x"]
  expect zone.listing(1, "ab").is_empty()
}

test "edits that cancel out within an update leave no history" {
  zone = zone_after(["+ a 1 NS x", "+ b 1 NS x, - b 1 NS x, - a 1 NS x, + a 1 NS x"])
  expect zone.version == 2
  expect zone.past.size() == 1
}

test "an update's size is its names' records, before and after" {
  zone = zone_after(["+ a 1 NS x, + a 1 NS yy, + b 1 NS x, + other 1 NS x"])
  lines = ["- a 1 NS x", "+ a 1 NS zzz", "- b 1 NS x", "+ c 1 NS x"]
  edits = lines.map(line => records.edit_of(line))
  (before, after) = (["1 NS x", "1 NS yy", "1 NS x"], ["1 NS yy", "1 NS zzz", "1 NS x"])
  size = before.sum(record => record.size + 32) + after.sum(record => record.size + 32)
  expect not zone.touches_more_than(edits.map(change => change), size)
  expect zone.touches_more_than(edits.map(change => change), size - 1)
}

test "trimming frees the history, and leaves later versions as they were" {
  var zone = zone_after(["+ a 1 NS x, + b 1 NS x", "- a 1 NS x", "+ b 1 NS y"])
  _ = zone.trim_oldest()
  expect not zone.holds(0)
  expect zone.listing(1) == ["a 1 NS x", "b 1 NS x"]

  for _ in 0..2 { _ = zone.trim_oldest() }
  expect zone.listing(3) == ["b 1 NS x", "b 1 NS y"]
  expect (zone.names.size(), zone.past.size(), zone.past_summaries.size()) == (1, 0, 0)
}

// Trims as a build from before chosen serials did.
pub fn trim_without_listing(edit zone: Zone) {
  _ = zone.trim_oldest()
  zone.trimmed_serials = SerialSet.new()
}

fn Zone.jump_to(edit self, serial: Serial) {
  @start_next()
  @publish_next(serial)
}

test "a serial is found on either side of a wrap" {
  var zone = Zone.new()
  zone.begin_at(4_294_967_294)
  for serial in [4_294_967_295, 0, 1] { zone.jump_to(u32(serial)) }
  expect zone.versions_with(4_294_967_294) == [zone.oldest]
  expect zone.versions_with(1) == [zone.version]
  expect zone.versions_with(each(4_294_967_293, 2, 1 << 31)).is_empty()
}

test "a serial is found each time that it comes round, and one that was skipped never is" {
  var zone = Zone.new()
  for _ in 0..2 {
    for serial in [10, 2_000_000_000, 4_000_000_000] { zone.jump_to(u32(serial)) }
  }

  expect zone.versions_with(10).sorted() == [1, 4]
  expect zone.versions_with(each(9, 11, 3_000_000_000, 4_000_000_001)).is_empty()
  for _ in 0..2 { _ = zone.trim_oldest() }
  expect zone.versions_with(10) == [4] and zone.serial_at(zone.oldest) == 2_000_000_000
}

// The next version changes a, removes b, leaves c as it is, and adds d.
fn zone_with_next() -> Zone {
  var zone = zone_after(["+ a 1 NS y, + a 1 NS x, + b 1 NS x, + c 1 NS x, + c 1 NS y"])
  zone.start_next()
  zone.set_records("a", ["1 NS x", "1 NS z"])
  zone.set_records("b", [])
  zone.set_records("c", ["1 NS y", "1 NS x"])
  zone.set_records("d", ["1 NS x"])
  zone
}

const first_listing: List<Text> = ["a 1 NS y", "a 1 NS x", "b 1 NS x", "c 1 NS x", "c 1 NS y"]

test "a version that's being built doesn't show until it's published" {
  var zone = zone_with_next()
  expect (zone.version, zone.summary.size) == (1, 55)
  expect zone.listing(1) == first_listing
  expect zone.difference_page(0, 1, none, 99).entries.map(entry => entry.name) == ["a", "b", "c"]
  expect zone.difference_page(0, 1, "d", 99) fails Rejection.cursor

  zone.publish_next(2)
  expect zone.listing(1) == first_listing
  expect zone.listing(2) == ["a 1 NS x", "a 1 NS z", "c 1 NS x", "c 1 NS y", "d 1 NS x"]
  expect zone.past.size() == 3 + 3
}

test "a version that's undone leaves no trace, and until then no update can follow" {
  var zone = zone_with_next()
  summary = copy zone.summary
  for _ in 0..4 {
    expect zone.publish(0, []) fails Rejection.stale(1)
    expect zone.publish(1, []) fails Rejection.unsaved
    zone.undo_next(1)
    expect zone.listing(1) == first_listing and zone.summary == summary
  }

  zone.publish(1, [])
  expect zone.listing(2) == first_listing
  expect (zone.names.size(), zone.past.size()) == (3, 3)
}

// The bytes of text and numbers in the history's tables, where a change's key is in the index too.
fn Zone.history_held(self) -> Int {
  keys = @past.all().keys().sum(key => key.0.size + 8)
  records = @past.all().values().sum(set => set.records.sum(record => record.size))
  2 * keys + records + @past_summaries.size() * 5 * 8
}

type Few = Int where 0 <= it <= 30
type Labels = Int where 1 <= it <= 4
type LabelSize = Int where 1 <= it <= 62
type DataSize = Int where 0 <= it <= 2_040

// An update that gives a name this many more records, which may be none.
type Growth { labels: Labels, label_size: LabelSize, count: Few, data_size: DataSize }

test "history is counted as no less than it holds, nor far more" (updates: List<Growth>) {
  var zone = Zone.new()
  for growth in updates.first_items(20) {
    name = List.filled(growth.labels, "a".repeat(growth.label_size)).join(".")
    data = "x".repeat(growth.data_size)
    lines = List.filled_by(growth.count, i => "+ {name} {zone.version} A {i}{data}")
    update(edit zone, lines) catch Rejection.crowded(_) {}
    expect zone.history_held() <= zone.summary.history_written <= 2 * zone.history_held()
  }
}
