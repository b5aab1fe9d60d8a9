// Names and their records. Each has one spelling, so that they can be compared as text.

const max_name_size = 253  // This and the next are the limits of DNS.
const max_label_size = 63
const max_ttl = (1 << 31) - 1
const max_record_size = 2_048

// A name is never split between pages, so this bounds the size of a page.
pub const max_records_per_name = 256

pub const max_touched_size = 64 << 20  // The most that the store lets one change write.

// A domain name in lower case, with no final dot.
pub type Name = Text where is_name(it)

// "TTL TYPE DATA", as in "3600 NS ns1.example.net". The server doesn't interpret the data.
pub type Record = Text where is_record(it)

pub type Action = remove | add
pub data Edit { action: Action, name: Name, record: Record }

// Roughly the memory that a record takes while it's being worked on.
pub fn footprint(record: Record) -> Int { record.size + 32 }

pub fn footprint_of_name(name: Name, records: [Record]) -> Int {
  name.size + 32 + records.sum(record => footprint(record))
}

// What it adds to the footprint of its name's records, which is negative for a removal.
pub fn Edit.growth(self) -> Int {
  if @action is :add { footprint(@record) } else { -footprint(@record) }
}

// Whether the records of the names that these edits touch take over `limit` bytes, before and after
// together. Making the edits would copy them all, but this holds one name's at a time.
pub fn touches_more_than(
  edits: [read Edit],
  limit: Size,
  records_of: fn(Name) -> List<Record>,
) -> Bool {
  var size = edits.sum(change => change.growth())
  for name in Set.of(edits.map(change => change.name)) {
    size += 2 * records_of(name).sum(record => footprint(record))
    if size > limit { return true }
  }

  false
}

fn is_name(text: Str) -> Bool {
  text.size <= max_name_size and text.split('.').all(label => is_label(label))
}

fn is_label(text: Str) -> Bool {
  1 <= text.size <= max_label_size
    and text.bytes.all(c => c is 'a'..='z' | '0'..='9' | '-' | '_' | '*')
}

fn is_record(text: Str) -> Bool {
  (ttl, some(rest)) = text.cut(' ') else return false
  (kind, some(content)) = rest.cut(' ') else return false
  text.size <= max_record_size and is_ttl(ttl) and is_type(kind) and is_data(content)
}

fn is_ttl(text: Str) -> Bool {
  text.parse_digits(10) is some(ttl)
    and ttl <= max_ttl
    and (text == "0" or not text.starts_with("0"))
}

fn is_type(text: Str) -> Bool {
  text.get(0) is some('A'..='Z') and text.bytes.all(c => c is 'A'..='Z' | '0'..='9')
}

fn is_data(text: Str) -> Bool {
  not text.is_empty() and text == text.trim() and text.bytes.all(c => c is ' '..='~')
}

// DNS ignores case and a final dot, so "Shop.Example." is the name "shop.example".
pub fn parse_name(text: Str) -> Name? { Name.of(text.trim_suffix(".").lower_ascii()) }

// Reads a line such as "+ shop.example 3600 NS ns1.example.net".
pub fn parse_edit(line: Str) -> Edit? {
  (sign, rest) = line.cut(' ')
  action: Action = match sign {
    "+" => :add
    "-" => :remove
    else => return none
  }

  (name, record) = (try rest).cut(' ')
  Edit { action, name: try parse_name(name), record: try Record.of(try record) }
}
