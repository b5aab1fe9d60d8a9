// How the tests call the server, on a simulated network.
import codec
import sha256
import server/scenarios { close, wait, write_bytes }
import ./samples { delegations }

pub const settings: List<Text> = [
  "PUBLISHERS=registry:registry-0123456789abcdef",
  "SECONDARIES=ns1:ns1-0123456789abcdef,ns2:ns2-0123456789abcdef",
  "--listen",
  "127.0.0.1:8090",
]

// Sends lines on the named connection, which stays open. Returns the reply, which is empty if
// there wasn't one.
pub fn send(connection: Str, request: Str) -> Text {
  write_bytes(connection, "{request}\n", 10s).bytes().utf8_lossy().trim_end()
}

// A connection's name begins with its caller's, as "ns1" and "ns1-again" do.
pub fn sign_in(connection: Str) {
  (caller, _) = connection.cut('-')
  role = if caller == "registry" { "publisher" } else { "secondary" }
  expect send(connection, "AUTH {role} {caller}-0123456789abcdef") == "OK"
}

// Replaces these connections with new ones, whatever has become of them.
pub fn reconnect(connections: [Str] = ["registry", "ns1"]) {
  for connection in connections {
    close(connection)
    sign_in(connection)
  }
}

// Sends lines, and expects the server to close the connection after this one reply.
pub fn expect_last_reply(connection: Str, request: [u8], last_reply: Str) {
  reply = write_bytes(connection, concat([request, "\n"]), 1s)
  expect reply.bytes() == "{last_reply}\n"
  expect reply.is_closed()
}

// Gives the server time to trim, and returns the oldest serial that it still holds.
pub fn oldest_held() -> Text {
  wait(2s)
  status = send("registry", "STATUS")
  status.split(' ').list()[4]
}

// Publishes the lines as one update, at whatever serial the zone has.
pub fn publish(lines: [Str]) {
  status = send("registry", "STATUS")
  heading = "UPDATE {status.split(' ').list()[1]} {lines.size}"
  expect send("registry", ([heading[..]] + lines).join("\n")).starts_with("OK ")
}

// Sends a heading, and the lines that `samples.delegations` spells out.
pub fn send_delegations(heading: Str, short: Str) -> Text {
  send("registry", "{heading}\n{delegations(short).join("\n")}")
}

// Begins a draft, and returns its id.
pub fn begin() -> Text {
  reply = send("registry", "BEGIN")
  reply.strip_prefix("OK ") else panic("no draft: {reply}")
}

pub fn send_part(id: Str, offset: Int, lines: [Str], connection: Str = "registry") -> Text {
  heading = "PART {id} {offset} {lines.size}"
  send(connection, ([heading[..]] + lines).join("\n"))
}

// Begins a draft with these lines. Returns the request that would release it at this serial.
pub fn draft(serial: Int, lines: [Str]) -> Text {
  id = begin()
  expect send_part(id, 0, lines) == "OK {lines.size}"
  var checksum: u64 = 0
  for line in lines {
    checksum = checksum +% (sha256.sha256(line[2..]).be64(0) else panic("a short digest"))
  }

  "RELEASE {id} {serial} {checksum.hex(16)}"
}

// The reply to OPEN.
pub data Offer { kind: Text, id: Text, serial: Text, checksum: Text, size: Int }

pub fn open(connection: Str, request: Str = "OPEN") -> Offer {
  reply = send(connection, request)
  [kind, id, serial, checksum, size] = reply.split(' ').list()[..] else panic("no offer: {reply}")
  Offer { kind, id, serial, checksum, size: size.to_int() else panic("no size") }
}

pub data Page { lines: List<Text>, is_last: Bool }

// The line that has to follow a page's heading and record lines.
pub fn check_line(page: Str) -> Text { "CHECK {codec.hex(sha256.sha256("{page}\n"))}" }

// Fetches a page, and checks its heading and its digest.
pub fn fetch(connection: Str, offer: Offer, after: Str) -> Page {
  reply = send(connection, "PAGE {offer.id} {after}")
  (checked, some(trailer)) = reply.cut_last('\n') else panic("no page: {reply}")
  expect trailer == check_line(checked)

  lines = checked.lines()
  (heading, ending) = lines[0].cut_last(' ')
  expect heading == "PAGE {offer.id} {offer.serial} {after} {lines.size - 1}"
  expect ending is some("more" | "last")
  Page { lines: lines[1..].map(line => copy line), is_last: ending == "last" }
}

// Returns the lines of each page that follows the name `after`.
pub fn fetch_rest(connection: Str, offer: Offer, after: Str = ".") -> List<List<Text>> {
  page = fetch(connection, offer, after)
  if page.is_last { return [page.lines] }
  last_line = page.lines.last() else panic("only the last page may be empty")
  [page.lines] + fetch_rest(connection, offer, last_line.split(' ').list()[1])
}
