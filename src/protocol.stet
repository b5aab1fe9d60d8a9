// Parses the lines of a request. README.md describes the protocol.
import codec
import ./access { Role }
import ./differences { Checksum }
import ./plans { Replica }
import ./records { Edit, Name }
import ./serials { Serial }

pub const max_line_size = 4_096

pub type EditCount = Int where 0 <= it <= 10_000

pub type Request =
  | status
  | change(Change)
  | open(replica: Replica?)
  | page(id: Text, after: Name?)
  | close(id: Text)

// A request that only a publisher may make. Each of these waits for its turn.
pub type Change =
  | update(base: Serial, count: EditCount, chosen: Serial?)
  | begin
  | part(id: Text, offset: Int, count: EditCount)
  | release(id: Text, base: Serial, checksum: Checksum, chosen: Serial?)
  | drop(id: Text)

// How many record lines follow the request's first.
pub fn Change.line_count(self) -> EditCount {
  match self {
    :update(_, count, _) | :part(_, _, count) => count
    :begin | :release(..) | :drop(_) => 0
  }
}

// Parses one of those lines. A part has only additions.
pub fn Change.parse_edit(self, line: Str) -> Edit? {
  parsed = try records.parse_edit(line)
  if self is :part(..) and parsed.action is :remove { none } else { parsed }
}

// Parses the line that every connection begins with, into a role and a token.
pub fn parse_sign_in(line: Str) -> (Role, Text)? {
  ["AUTH", role, token] = line.split(' ').list()[..] else return none
  (try Role.from_name(role), token)
}

pub fn parse(line: Str) -> Request? {
  words = line.split(' ').list()
  match words[..] {
    ["STATUS"] => :status
    ["OPEN"] => :open(none)
    ["OPEN", serial] => :open(Replica { serial: try parse_serial(serial) })
    ["OPEN", serial, checksum] =>
      :open(Replica { serial: try parse_serial(serial), checksum: try parse_checksum(checksum) })
    ["PAGE", id, "."] => :page(id, none)
    ["PAGE", id, after] => :page(id, try records.parse_name(after))
    ["CLOSE", id] => :close(id)
    else => :change(try parse_change(words))
  }
}

fn parse_change(words: [Str]) -> Change? {
  match words {
    ["UPDATE", base, count] => :update(try parse_serial(base), try parse_count(count), none)
    ["UPDATE", base, count, chosen] =>
      :update(try parse_serial(base), try parse_count(count), try parse_serial(chosen))
    ["BEGIN"] => :begin
    ["PART", id, offset, count] => :part(id, try offset.parse_digits(10), try parse_count(count))
    ["RELEASE", id, base, checksum] =>
      :release(id, try parse_serial(base), try parse_checksum(checksum), none)
    ["RELEASE", id, base, checksum, chosen] =>
      :release(id, try parse_serial(base), try parse_checksum(checksum), try parse_serial(chosen))
    ["DROP", id] => :drop(id)
    else => none
  }
}

fn parse_serial(word: Str) -> Serial? { Serial.of(try word.parse_digits(10)) }

fn parse_count(word: Str) -> EditCount? { EditCount.of(try word.parse_digits(10)) }

fn parse_checksum(word: Str) -> Checksum? {
  if word.size != 16 { return none }
  (try codec.from_hex(word)).be64(0)
}
