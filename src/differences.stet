// The net change to one name's records, and what it does to the zone's size and checksum.
import sha256
import ./records { Name, Record }
import ./sums

// The sum of the hashes of a zone's records, which wraps. It doesn't depend on their order, so both
// sides can keep it up to date as records come and go. It catches accidents, and not forgeries.
pub type Checksum = u64

pub data Difference { name: Name, removed: List<Record>, added: List<Record> }

pub spec fn has_no_repeats(records: [Record]) -> Bool { records.all_distinct(record => record) }

// Applying it to `before` gives exactly `after`, and none of its lines is needless or repeated.
pub spec fn Difference.leads(self, before: [Record], after: [Record]) -> Bool {
  (every record: Record {
    after.has(record) == (@added.has(record) or (before.has(record) and not @removed.has(record)))
  })
    and (every record in @removed { before.has(record) and not after.has(record) })
    and (every record in @added { not before.has(record) })
    and has_no_repeats(@removed)
    and has_no_repeats(@added)
}

pub fn between(name: Name, before: [Record], after: [Record]) -> Difference {
  claim result.name == name
  claim if has_no_repeats(before) and has_no_repeats(after) { result.leads(before, after) }

  Difference {
    name,
    removed: before.filter(record => not after.has(record)),
    added: after.filter(record => not before.has(record)),
  }
}

pub fn Difference.is_empty(self) -> Bool { @removed.is_empty() and @added.is_empty() }

// How many bytes these records take in a page, where each is a line "+ NAME RECORD".
pub spec fn bytes_of(name: Name, records: [Record]) -> Int {
  claim result >= 0

  records.sum(record => name.size + record.size + 4)
}

pub spec fn Difference.bytes(self) -> Int { bytes_of(@name, @removed) + bytes_of(@name, @added) }

spec fn only_in(these: [Record], others: [Record]) -> [Record] {
  these.filter(record => not others.has(record))
}

spec fn in_both(these: [Record], others: [Record]) -> [Record] {
  these.filter(record => others.has(record))
}

// The bytes in a line for each record that only one side has.
pub spec fn bytes_between(name: Name, before: [Record], after: [Record]) -> Int {
  claim result >= 0

  bytes_of(name, only_in(before, after)) + bytes_of(name, only_in(after, before))
}

fn size_of(name: Name, records: [Record]) -> Int {
  claim result == bytes_of(name, records)

  records.sum(record => name.size + record.size + "+  \n".size)
}

// How many bytes `write` adds.
pub fn Difference.size(self) -> Int { size_of(@name, @removed) + size_of(@name, @added) }

pub fn Difference.write(self, edit out: Text) {
  claim out.size == old out.size + @bytes()

  for record in @removed { out.add("- {@name} {record}\n") }
  for record in @added { out.add("+ {@name} {record}\n") }
}

// How many bytes it adds to a full copy, which may be negative.
pub fn Difference.growth(self) -> Int { size_of(@name, @added) - size_of(@name, @removed) }

pub fn Difference.checksum_after(self, before: Checksum) -> Checksum {
  var checksum = before
  for record in @removed { checksum = checksum -% hash(@name, record) }
  for record in @added { checksum = checksum +% hash(@name, record) }
  checksum
}

pub fn hash(name: Name, record: Record) -> Checksum {
  sha256.sha256("{name} {record}").be64(0) else panic("a digest has 32 bytes")
}

proof fn order_takes_no_bytes(name: Name, a: [Record], b: [Record]) {
  require has_no_repeats(a), has_no_repeats(b)
  require every record: Record { a.has(record) == b.has(record) }
  claim bytes_of(name, a) == bytes_of(name, b)

  sums.same_terms_same_sum(a, b, record => name.size + record.size + 4)
}

proof fn bytes_are_shared_or_not(name: Name, these: [Record], others: [Record]) {
  claim bytes_of(name, these)
    == bytes_of(name, only_in(these, others)) + bytes_of(name, in_both(these, others))
}

pub proof fn Difference.has_the_net_size(self, before: [Record], after: [Record]) {
  require @leads(before, after), has_no_repeats(before), has_no_repeats(after)
  claim @bytes() == bytes_between(@name, before, after)
  claim bytes_of(@name, after)
    == bytes_of(@name, before) + bytes_of(@name, @added) - bytes_of(@name, @removed)

  order_takes_no_bytes(@name, @removed, only_in(before, after))
  order_takes_no_bytes(@name, @added, only_in(after, before))
  order_takes_no_bytes(@name, in_both(before, after), in_both(after, before))
  bytes_are_shared_or_not(@name, before, after)
  bytes_are_shared_or_not(@name, after, before)
}
