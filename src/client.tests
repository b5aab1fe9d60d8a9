// How the tests call the server, on a simulated network.
import server/scenarios { write_bytes }

pub const settings: List<Text> = [
  "PUBLISHERS=registry:registry-0123456789abcdef",
  "SECONDARIES=ns1:ns1-0123456789abcdef,ns2:ns2-0123456789abcdef",
  "--listen",
  "127.0.0.1:8090",
]

// Sends lines on the named connection, which stays open. Returns the reply, which is empty if
// there wasn't one.
pub fn send(connection: Str, request: Str) -> Text {
  write_bytes(connection, "{request}\n", 10s).bytes().utf8_lossy().trim_end()
}

// A connection's name begins with its caller's, as "ns1" and "ns1-again" do.
pub fn sign_in(connection: Str) {
  (caller, _) = connection.cut('-')
  role = if caller == "registry" { "publisher" } else { "secondary" }
  expect send(connection, "AUTH {role} {caller}-0123456789abcdef") == "OK"
}
