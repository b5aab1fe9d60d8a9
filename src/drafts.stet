// The draft, which is a whole zone that a publisher sends in parts. It's saved, so it can be
// resumed even after a restart.
import server/store
import ./differences { Checksum }
import ./records { max_records_per_name, max_touched_size, Edit, Name, Record }
import ./rejection { Rejection }

pub data Draft {
  id: Text,
  total: Size = 0,  // How many records it has.
  checksum: Checksum = 0,
}

pub type Drafts {
  pub readonly open: Draft? = none,

  // The open draft's rows are under this number, which goes up when it ends. So ending a draft is a
  // small change, however many rows it has.
  number: Size = 0,
  names: store.Table<(Size, Name), List<Record>> = store.Table(),
}

pub Drafts is store.Tables

pub fn Drafts.new() -> Drafts { Drafts {} }

pub fn Drafts.records_of(self, name: Name) -> List<Record> { @names.get((@number, name)) else [] }

pub fn Drafts.find(self, id: Str) -> Draft {
  draft = @open else fail Rejection.gone
  if draft.id != id { fail Rejection.gone }
  draft
}

// Returns the draft that a part with this id and offset would add to.
pub fn Drafts.find_at(self, id: Str, offset: Int) -> Draft {
  draft = @find(id)
  if offset != draft.total { fail Rejection.offset(draft.total) }
  draft
}

pub fn Drafts.begin(edit self, id: Str) {
  @end()
  @open = Draft { id }
}

pub fn Drafts.drop(edit self, id: Str) {
  if @open?.id == id { @end() }
}

fn Drafts.end(edit self) {
  @open = none
  @number += 1
}

// Adds all of a part's records or none of them, and returns how many the draft then has.
pub fn Drafts.add(edit self, id: Str, offset: Int, lines: [read Edit]) -> Size {
  require lines.all(line => line.action is :add)

  draft = @find_at(id, offset)
  if records.touches_more_than(lines, max_touched_size, name => @records_of(name)) {
    fail Rejection.large
  }

  for name, held in @extended_names(lines) { @names.put((@number, name), held) }
  var checksum = draft.checksum
  for line in lines {
    checksum = checksum +% differences.hash(line.name, line.record)
  }

  total = draft.total + lines.size
  @open = Draft { ..draft, total, checksum }
  total
}

// Returns the records that the lines would leave under each name that they mention.
fn Drafts.extended_names(self, lines: [read Edit]) -> Map<Name, List<Record>> {
  var extended = Map<Name, List<Record>>()
  for index, line in lines {
    edit held = extended.get_or_insert_by(line.name, () => @records_of(line.name))
    if held.has(line.record) { fail Rejection.exists(index + 1) }
    if held.size >= max_records_per_name { fail Rejection.crowded(index + 1) }
    held.push(line.record)
  }

  extended
}
