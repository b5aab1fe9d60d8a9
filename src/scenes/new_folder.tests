// A folder in which nothing has been published, and the empty zone that it begins with.
import server/scenarios
import ../client { fetch_rest, oldest_held, open, publish, send, send_delegations }
import ../main { restart, with_flags, with_server }

with scenarios

test "a new folder isn't served until an update has been published, even an empty one" {
  with_flags(["--first-serial", "7", "--keep-serials", "1"], () => {
    for request in ["OPEN", "OPEN 7", "OPEN 7 0000000000000000", "OPEN 2026010100"] {
      expect send("ns1", request) == "ERR unready"
    }

    expect send("ns1", "STATUS") == "OK 7 0000000000000000 0 7 0"
    expect send("registry", "UPDATE 7 1\n- a.example 3600 NS ns1.host.net") == "ERR missing 1"
    expect send("ns1", "OPEN") == "ERR unready"
    restart()
    expect send("ns1", "OPEN") == "ERR unready"

    expect send("registry", "UPDATE 7 0") == "OK 8"
    expect send("ns1", "OPEN 8") == "CURRENT 8 0000000000000000"
    restart()
    expect send("ns1", "OPEN 8") == "CURRENT 8 0000000000000000"
  })
}

test "a zone that has been emptied is still served, once all of its history has gone" {
  with_flags(["--keep-serials", "0"], () => {
    for line in ["+ a 60 NS x", "- a 60 NS x"] { publish([line]) }
    expect oldest_held() == "2"
    restart(["--first-serial", "2"])
    expect send("ns1", "OPEN 2") == "CURRENT 2 0000000000000000"
    expect fetch_rest("ns1", open("ns1")) == [[]]
  })
}

test "a caller with the empty zone's serial gets a full copy, unless its checksum says it's empty" {
  with_flags(["--first-serial", "2027010700"], () => {
    expect send_delegations("UPDATE 2027010700 2 2027010800", "+ bank ns1, + cafe ns1")
      == "OK 2027010800"
    if each(false, true) { restart() }
    full = open("ns1", "OPEN 2027010700")
    expect (full.kind, full.serial, full.checksum, full.size)
      == ("FULL", "2027010800", "ad61602634aedfa6", 72)
    from_empty = open("ns1", "OPEN 2027010700 0000000000000000")
    expect (from_empty.kind, from_empty.size) == ("DIFF", 72)

    expect send_delegations("UPDATE 2027010800 1", "+ shop ns1") == "OK 2027010801"
    later = open("ns1", "OPEN 2027010800")
    expect (later.kind, later.size) == ("DIFF", 36)
  })
}

test "the empty zone's serial gets a full copy when it's the default, too" {
  with_server(() => {
    expect send_delegations("UPDATE 0 1", "+ bank ns1") == "OK 1"
    offer = open("ns1", "OPEN 0")
    expect (offer.kind, offer.size) == ("FULL", 36)
  })
}
