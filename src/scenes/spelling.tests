// The ways in which a caller may spell a name, a number or the end of a line.
import server/scenarios { write_bytes }
import ../client { begin, check_line, fetch_rest, open, send, send_delegations, send_part }
import ../main { with_flags, with_server }

with scenarios

// Releases one record as serial 1, with capitals and a final dot in its name.
fn release_an_export() {
  id = begin()
  expect send_part(id, 0, ["+ Shop.Example. 3600 NS ns1.host.net."]) == "OK 1"

  // The first is the checksum of the record as it was sent.
  expect send("registry", "RELEASE {id} 0 9fe7868cd2b6b0b5") == "ERR mismatch"
  expect send("registry", "RELEASE {id} 0 413a9408358836d8") == "OK 1"
}

test "a checksum is taken with a name in lower case and undotted, and the rest as it was sent" {
  with_server(() => {
    release_an_export()
    expect fetch_rest("ns1", open("ns1")) == [["+ shop.example 3600 NS ns1.host.net."]]
  })
}

test "a number may have leading zeros, and a checksum may be in upper case" {
  with_server(() => {
    release_an_export()
    expect send("ns1", "OPEN 01 413A9408358836D8") == "CURRENT 1 413a9408358836d8"
    expect send("registry", "UPDATE 01 0 005") == "OK 5"
  })
}

test "a request's lines may end in CR LF, and a reply's still end in LF" {
  with_server(() => {
    for (request, reply) in [
      ("AUTH publisher registry-0123456789abcdef\r\n", "OK\n"),
      ("UPDATE 0 1\r\n+ bank.example 3600 NS ns1.host.net\r\n", "OK 1\n"),
      ("STATUS\r\n", "OK 1 64c7b38472e6ce57 36 0 0\n"),
    ] {
      expect write_bytes("registry-other", request, 10s).bytes() == reply
    }
  })
}

test "a cursor is spelled as any name is, and in a full copy it needn't be in the zone" {
  with_flags(["--page-size", "1"], () => {
    expect send_delegations("UPDATE 0 3", "+ bank ns1, + cafe ns1, + shop ns1") == "OK 1"
    id = open("ns1").id
    for (cursor, page) in [
      ("BANK.Example.", "PAGE {id} 1 bank.example 1 more\n+ cafe.example 3600 NS ns1.host.net"),
      ("zzz", "PAGE {id} 1 zzz 0 last"),
    ] {
      expect send("ns1", "PAGE {id} {cursor}") == "{page}\n{check_line(page)}"
    }
  })
}
