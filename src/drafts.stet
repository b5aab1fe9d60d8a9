// The draft, which is a whole zone that a publisher sends in parts. It's saved, so it can be
// resumed even after a restart.
import server/store
import ./differences { has_no_repeats, Checksum }
import ./records { max_records_per_name, max_touched_size, Edit, Name, Record }
import ./rejection { Rejection }
import ./zone { follows, precedes }

pub data Draft {
  id: Text,
  expires: Moment,
  total: Size = 0,  // How many records it has.
  checksum: Checksum = 0,
  staged_through: Name? = none,  // The last name that its release has reached.
}

pub type Drafts {
  pub readonly open: Draft? = none,

  // The open draft's rows are under this number, which goes up when it ends. So ending a draft is a
  // small change, however many rows it has.
  number: Size = 0,
  names: store.Table<(Size, Name), List<Record>> = store.Table(),
}

pub Drafts is store.Tables

pub fn Drafts.new() -> Drafts { Drafts {} }

// The records that the open draft has under a name.
pub spec fn Drafts.has(self, name: Name) -> [Record] {
  if @names.row((@number, name)) is some(held) { held } else { [] }
}

// No record is there twice, and a draft that has yet to begin has none.
pub spec fn Drafts.is_valid(self) -> Bool {
  every key: (Size, Name) {
    if @names.row(key) is some(held) {
      has_no_repeats(held) and (key.0 < @number or (key.0 == @number and @open is not none))
    }
  }
}

// Whether the open draft is a new one, or has the records that it had `earlier` unless a part has
// added to their total.
pub spec fn Drafts.continues(self, earlier: Drafts) -> Bool {
  if @number != earlier.number { return @open is none or @open?.total == 0 }
  @open?.total != earlier.open?.total or every name: Name { @has(name) == earlier.has(name) }
}

pub fn Drafts.records_of(self, name: Name) -> List<Record> { @names.get((@number, name)) else [] }

// Returns the open draft's first name after `after`.
pub fn Drafts.name_after(self, after: Name?) -> Name? {
  claim if result is some(next) { follows(next, after) }
  claim every name: Name {
    if follows(name, after) and precedes(name, result) { @has(name).is_empty() }
  }

  rows = @names.all().under(@number)
  rest = if after is some(name) { rows.after((@number, name)) } else { rows }
  rest.limit(1).keys().first()?.1
}

pub fn Drafts.set_staged_through(edit self, name: Name?) {
  draft = @open else panic("a draft is being released")
  @open = Draft { ..draft, staged_through: name }
}

pub fn Drafts.has_expired(self, now: Moment) -> Bool {
  @open is some(draft) and draft.expires <= now
}

pub fn Drafts.find(self, id: Str, now: Moment) -> Draft {
  draft = @open else fail Rejection.gone
  if draft.id != id or @has_expired(now) { fail Rejection.gone }
  draft
}

// Returns the draft that a part with this id and offset would add to.
pub fn Drafts.find_at(self, id: Str, offset: Int, now: Moment) -> Draft {
  draft = @find(id, now)
  if offset != draft.total { fail Rejection.offset(draft.total) }
  draft
}

pub fn Drafts.begin(edit self, id: Str, expires: Moment) {
  // Nothing is left in it from an earlier draft.
  claim every name: Name {
    if (old self).is_valid() { @has(name).is_empty() }
  }

  @end()
  @open = Draft { id, expires }
}

pub fn Drafts.drop(edit self, id: Str) {
  if @open?.id == id { @end() }
}

pub fn Drafts.end(edit self) {
  @open = none
  @number += 1
}

pub fn Drafts.has_ended_rows(self) -> Bool { not @ended_keys(1).is_empty() }

fn Drafts.ended_keys(self, limit: Size) -> List<(Size, Name)> {
  @names.all().before(@number).limit(limit).keys()
}

// Removes up to `limit` of the rows that are left from drafts that have ended.
pub fn Drafts.free_ended(edit self, limit: Size) {
  claim if (old self).is_valid() { @is_valid() }
  claim every name: Name { @has(name) == (old self).has(name) }

  for key in @ended_keys(limit) { @names.remove(key) }
}

// Adds all of a part's records or none of them, and returns how many the draft then has.
pub fn Drafts.add(edit self, id: Str, offset: Int, lines: [read Edit], now: Moment) -> Size {
  require lines.all(line => line.action is :add)
  claim if (old self).is_valid() { @is_valid() and @continues(old self) }

  // **Parts.** The draft gains just the part's records, or else nothing changes.
  claim every name: Name, record: Record {
    if succeeds {
      @has(name).has(record) == ((old self).has(name).has(record) or adds(lines, name, record))
    }
  }

  claim if fails { identical(self, old self) }

  // It's only taken where the open draft ends, and a release has to begin again after it.
  claim if succeeds {
    (old self).open is some(was)
      and was.id == id
      and was.total == offset
      and now < was.expires
      and @open is some(is_now)
      and is_now.total == result
      and result == offset + lines.size
      and is_now.staged_through is none
  }

  draft = @find_at(id, offset, now)
  if records.touches_more_than(lines, max_touched_size, name => @records_of(name)) {
    fail Rejection.large
  }

  extended = @extended_names(lines)
  for name, held in extended {
    invariant every other: Name {
      @has(other)
        == if _rest.has(other) {
          (old self).has(other)
        } else {
          (old self).has_with(extended, other)
        }
    }

    @names.put((@number, name), held)
  }

  var checksum = draft.checksum
  for line in lines {
    checksum = checksum +% differences.hash(line.name, line.record)
  }

  total = draft.total + lines.size
  @open = Draft { ..draft, total, checksum, staged_through: none }
  total
}

// Returns the records that the lines would leave under each name that they mention.
fn Drafts.extended_names(self, lines: [read Edit]) -> Map<Name, List<Record>> {
  claim if succeeds and @is_valid() {
    every _, held in result { has_no_repeats(held) }
  }

  claim if succeeds and lines.is_empty() { result.is_empty() }
  claim every name: Name, record: Record {
    if succeeds {
      @has_with(result, name).has(record) == (@has(name).has(record) or adds(lines, name, record))
    }
  }

  var extended = Map<Name, List<Record>>()
  for index, line in lines {
    invariant if @is_valid() {
      every _, held in extended { has_no_repeats(held) }
    }

    invariant every name: Name, record: Record {
      @has_with(extended, name).has(record)
        == (@has(name).has(record) or adds(lines[..index], name, record))
    }

    edit held = extended.get_or_insert_by(line.name, () => @records_of(line.name))
    if held.has(line.record) { fail Rejection.exists(index + 1) }
    if held.size >= max_records_per_name { fail Rejection.crowded(index + 1) }
    held.push(line.record)
  }

  extended
}

spec fn Drafts.has_with(self, extended: Map<Name, List<Record>>, name: Name) -> [Record] {
  if extended.get(name) is some(held) { held } else { @has(name) }
}

spec fn adds(lines: [read Edit], name: Name, record: Record) -> Bool {
  any line in lines { line.name == name and line.record == record }
}
