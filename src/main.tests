// These tests run the real main on a simulated network, disk and clock.
import runtime
import tasks
import server/scenarios {
  checkpoint, close, kill, move_clock, power_loss, send_sigterm, set_disk_fault, start, wait,
  write_bytes,
}
import ./client {
  begin, draft, expect_last_reply, fetch, fetch_rest, oldest_held, open, publish, reconnect, send,
  send_delegations, send_part, sign_in,
}
import ./samples { delegations, padding }

with scenarios

// Runs `scenario` with the connections "registry" and "ns1" signed in.
fn with_flags(flags: [Str], scenario: fn()) {
  scenarios.run(main, settings: client.settings.map(setting => setting[..]) + flags, () => {
    for connection in ["registry", "ns1"] { sign_in(connection) }
    scenario()
  })
}

fn with_server(scenario: fn()) { with_flags([], scenario) }

// Cuts the power, and starts the server again.
fn restart(flags: [Str] = []) {
  power_loss()
  start_again(flags)
}

// Starts a server that has stopped, and signs "registry" and "ns1" in again. Any flags replace the
// earlier ones.
fn start_again(flags: [Str] = []) {
  start(if flags.is_empty() { [] } else { client.settings + flags.map(flag => copy flag) })
  reconnect()
}

// ## Tokens

// Runs the server with these two lists, and returns what it says as it refuses to start.
fn refusal(publishers: Str, secondaries: Str) -> Text {
  var message = ""
  variables = ["PUBLISHERS={publishers}", "SECONDARIES={secondaries}"]
  scenarios.run(main, autostart: false, settings: variables.map(setting => setting[..]), () => {
    server = scenarios.start_command("--listen 127.0.0.1:8090")
    expect server.wait_for_exit(5s) == 2
    expect server.stdout().is_empty()
    expect scenarios.count_files_containing("") == 0
    message = server.stderr()
  })

  message
}

test "the server won't start with a token that's short, has a space or is in both lists" {
  (publishers, secondaries, reason) = each(
    ("registry:0123456789abcde", "ns1:0123456789abcdefg", "PUBLISHERS: a token is under 16 bytes"),
    ("registry:0123456789abcdef", "ns1:0123456789 abcdefgh", "SECONDARIES: a token has a space"),
    (
      "registry:0123456789abcdef",
      "ns1:0123456789abcdef",
      "PUBLISHERS: a token is also in SECONDARIES",
    ),
  )
  message = refusal(publishers, secondaries)
  expect message.contains(reason) and not message.contains("0123456789")
}

type ListForm = pairs | json

// A list of tokens for the caller "a name", in which `token` comes before or after a good one.
fn token_list(form: ListForm, token: Str, good: Str, is_first: Bool) -> Text {
  tokens = if is_first { [token, good] } else { [good, token] }
  match form {
    :pairs => tokens.map(it => "a name:{it}").join(",")
    :json => "\{{tokens.map(it => "\"{it.replace("z", `\u007a`)}\": \"a name\"").join(", ")}}"
  }
}

test "wherever a token is listed, it's refused unless it's safe, and else signs in to just its role" {
  (token, is_safe) = each(
    ("zq", false),
    ("zq3456789012345", false),
    ("zq34567890123456", true),
    ("zq:4567890123456", true),
    ("zqééééééé", true),
    ("zq345678 90123456", false),
    ("zq34567890123456 ", false),
    ("zq-of-the-other-role", false),
  )
  own = token_list(each(ListForm.all), token, "zq-of-the-same-role", is_first: each(true, false))
  other = "b:zq-of-the-other-role"
  (variable, publishers, secondaries, role, other_role) = each(
    ("PUBLISHERS", own[..], other, "publisher", "secondary"),
    ("SECONDARIES", other, own[..], "secondary", "publisher"),
  )
  if not is_safe {
    message = refusal(publishers, secondaries)
    expect message.contains(variable) and not message.contains("zq")
    return
  }

  variables = ["PUBLISHERS={publishers}", "SECONDARIES={secondaries}", "--listen", "127.0.0.1:8090"]
  scenarios.run(main, settings: variables.map(setting => setting[..]), () => {
    expect send("caller", "AUTH {role} {token}") == "OK"
    expect send("stranger", "AUTH {other_role} {token}") == "ERR denied"
  })
}

// ## Signing in

test "a caller without the right token for its role is turned away" {
  with_server(() => {
    first_line = each(
      "UPDATE 0 0",
      "AUTH publisher",
      "AUTH publisher guess",
      "AUTH publisher ns1-0123456789abcdef",
      "AUTH secondary registry-0123456789abcdef",
    )
    expect_last_reply("stranger", "{first_line}\nUPDATE 0 0", "ERR denied")
    expect send("registry", "UPDATE 0 0") == "OK 1"
  })
}

test "no request gets anything from a zone before its caller has signed in" {
  with_server(() => {
    publish(["+ private 60 NS x"])
    offer = open("ns1")
    request = each("STATUS", "OPEN", "OPEN 0", "PAGE {offer.id} .", "CLOSE {offer.id}")
    expect_last_reply("stranger", "{request}\n{request}", "ERR denied")
    expect fetch_rest("ns1", offer) == [["+ private 60 NS x"]]
  })
}

test "wrong guesses from a secondary's own address don't lock it out" {
  with_server(() => {
    for i in 0..40 {
      expect send("stranger-{i}", "AUTH secondary guess{i}") == "ERR denied"
    }

    sign_in("ns2")
  })
}

test "a secondary can't change the zone" {
  with_server(() => {
    expect send("ns1", "UPDATE 0 1\n+ a 60 NS x") == "ERR denied"
    expect send("registry", "UPDATE 0 1\n+ a 60 NS x") == "OK 1"
  })
}

test "a publisher can't open a transfer, and a secondary can't touch another's" {
  with_server(() => {
    publish([])
    offer = open("ns1")
    sign_in("ns2")
    expect send("ns2", "PAGE {offer.id} .") == "ERR gone"
    expect send("ns2", "CLOSE {offer.id}") == "OK"
    expect send("registry", each("OPEN", "PAGE {offer.id} .", "CLOSE {offer.id}")) == "ERR denied"
    expect fetch_rest("ns1", offer) == [[]]
  })
}

test "a caller that doesn't sign in is soon dropped, while one that has may stay idle" {
  with_server(() => {
    expect write_bytes("stranger", "AUTH", 15s).is_closed()
    wait(4m)
    expect send("ns1", "STATUS").starts_with("OK ")
  })
}

test "a caller with too many connections is turned away, and nobody else is" {
  with_flags(["--connections-per-caller", "2"], () => {
    for i in 0..3 { _ = write_bytes("ns1-{i}", "", 100ms) }
    replies = simulate(only: [], () => {
      tasks.map_index(3, i => send("ns1-{i}", "AUTH secondary ns1-0123456789abcdef"))
    })

    expect replies.sorted() == ["ERR busy", "ERR busy", "OK"]
    for connection in ["ns2", "ns2-again", "registry-again"] { sign_in(connection) }
    expect send("ns1", "STATUS").starts_with("OK ")
  })
}

test "however a connection ends, its caller may open another" {
  with_flags(["--connections-per-caller", "1"], () => {
    ending = each("close", "HELLO\n", "UPDATE 0 0\n", "x".repeat(4_097), "OPEN", "")
    if ending == "close" { close("ns1") } else { expect write_bytes("ns1", ending, 6m).is_closed() }
    wait(1s)
    sign_in("ns1-again")
  })
}

// ## Updates

test "each update gets the next serial, and survives a power failure" {
  with_server(() => {
    expect send("registry", "UPDATE 0 2\n+ a 60 NS x\n+ b 60 NS x") == "OK 1"
    expect send("registry", "UPDATE 1 1\n- A. 60 NS x") == "OK 2"

    restart()
    expect send("registry", "UPDATE 2 1\n- a 60 NS x") == "ERR missing 1"
    expect send("registry", "UPDATE 2 1\n- b 60 NS x") == "OK 3"
  })
}

test "a refused update changes nothing" {
  with_server(() => {
    expect send("registry", "UPDATE 7 1\n+ a 60 NS x") == "ERR stale 0"
    expect send("registry", "UPDATE 0 2\n+ a 60 NS x\n+ a 60 NS x") == "ERR exists 2"
    expect send("registry", "UPDATE 0 2\n+ a 60 NS x\n- a 61 NS x") == "ERR missing 2"
    crowd = List.filled_by(257, i => "+ a 60 NS x{i}").join("\n")
    expect send("registry", "UPDATE 0 257\n{crowd}") == "ERR crowded 257"

    set_disk_fault(:full)
    expect send("registry", "UPDATE 0 1\n+ a 60 NS x") == "ERR unsaved"
    set_disk_fault(:ok)

    sign_in("registry-dropped")
    _ = write_bytes("registry-dropped", "UPDATE 0 2\n+ a 60 NS x\n+ b 60 NS x", 1s)
    close("registry-dropped")
    expect send("registry", "UPDATE 0 1\n+ a 60 NS x") == "OK 1"
  })
}

test "an update whose lines there's no memory for is still read to its end, and answered" {
  with_server(() => {
    lines = List.filled_by(100, i => "+ n{i} 60 NS x").join("\n")
    runtime.simulate_memory_shortage(true)
    expect send("registry", "UPDATE 0 100\n{lines}") == "ERR unsaved"
    expect send("registry", "UPDATE 7 100\n{lines}") == "ERR stale 0"
    expect send("registry", "STATUS") == "OK 0 0000000000000000 0 0 0"
    sign_in("registry-other")
    expect send("registry-other", "UPDATE 0 101\n{lines}\nSTATUS") == "ERR syntax"

    runtime.simulate_memory_shortage(false)
    expect send("registry", "UPDATE 0 101\n{lines}\n+ n50 60 NS x") == "ERR exists 101"
    expect send("registry", "UPDATE 0 100\n{lines}") == "OK 1"
  })
}

test "a bad line closes the connection, and the lines after it aren't run" {
  with_server(() => {
    bad = each("HELLO", "UPDATE 4294967296 0", "UPDATE 0 10001", "UPDATE 0 1", "x".repeat(4_097))
    expect_last_reply("registry", "{bad}\nUPDATE 0 0", "ERR syntax")
    sign_in("registry-other")
    expect send("registry-other", "UPDATE 0 0") == "OK 1"
  })
}

test "a line that isn't text, or a malformed checksum or cursor, closes the connection" {
  with_server(() => {
    request = each(
      concat(["OPEN ", [u8(0xFF)]]),
      concat(["OPEN 0 00"]),
      concat(["OPEN 0 000000000000000000"]),
      concat(["OPEN 0 000000000000000g"]),
      concat(["PAGE id a..b"]),
    )
    expect_last_reply("ns1", concat([request, "\nSTATUS"]), "ERR syntax")
  })
}

test "of several updates to one serial at once, just one is published" {
  with_server(() => {
    for i in 0..3 { sign_in("registry-{i}") }
    replies = simulate(only: [], () => {
      tasks.map_index(3, i => send("registry-{i}", "UPDATE 0 1\n+ a 60 NS x{i}"))
    })

    expect replies.sorted() == ["ERR stale 1", "ERR stale 1", "OK 1"]
  })
}

test "the status has the zone's serial, checksum and size" {
  with_server(() => {
    expect send("ns1", "STATUS") == "OK 0 0000000000000000 0 0 0"
    expect send("registry", "UPDATE 0 2\n+ a 60 NS x\n+ b 60 NS y") == "OK 1"
    expect send("registry", "UPDATE 1 1\n- b 60 NS y") == "OK 2"

    // The checksum is the start of what sha256sum prints for "a 60 NS x".
    expect send("ns1", "STATUS") == "OK 2 11f5b543544bdff3 12 0 0"
  })
}

test "serials wrap around, and a restart doesn't go back to the first" {
  with_flags(["--first-serial", "4294967295"], () => {
    expect send("registry", "UPDATE 4294967295 0") == "OK 0"
    restart()
    expect send("registry", "UPDATE 0 0") == "OK 1"
  })
}

// ## A new folder

test "a new folder isn't served until an update has been published, even an empty one" {
  with_flags(["--first-serial", "7", "--keep-serials", "1"], () => {
    for request in ["OPEN", "OPEN 7", "OPEN 7 0000000000000000", "OPEN 2026010100"] {
      expect send("ns1", request) == "ERR unready"
    }

    expect send("ns1", "STATUS") == "OK 7 0000000000000000 0 7 0"
    expect send("registry", "UPDATE 7 1\n- a.example 3600 NS ns1.host.net") == "ERR missing 1"
    expect send("ns1", "OPEN") == "ERR unready"
    restart()
    expect send("ns1", "OPEN") == "ERR unready"

    expect send("registry", "UPDATE 7 0") == "OK 8"
    expect send("ns1", "OPEN 8") == "CURRENT 8 0000000000000000"
    restart()
    expect send("ns1", "OPEN 8") == "CURRENT 8 0000000000000000"
  })
}

test "a zone that has been emptied is still served, once all of its history has gone" {
  with_flags(["--keep-serials", "0"], () => {
    for line in ["+ a 60 NS x", "- a 60 NS x"] { publish([line]) }
    expect oldest_held() == "2"
    restart(["--first-serial", "2"])
    expect send("ns1", "OPEN 2") == "CURRENT 2 0000000000000000"
    expect fetch_rest("ns1", open("ns1")) == [[]]
  })
}

// Stops the server, and returns what it says as it refuses to start with this `--first-serial`.
fn refusal_of_first_serial(serial: Int) -> Text {
  kill()
  server = scenarios.start_command("--listen 127.0.0.1:8090 --first-serial {serial}")
  expect server.wait_for_exit(5s) == 2
  expect server.stdout().is_empty()
  server.stderr()
}

test "a --first-serial that comes too late for an unpublished folder stops the server" {
  with_server(() => {
    id = begin()
    expect refusal_of_first_serial(3_000_000_000)
      .contains("--first-serial is 3000000000, but this folder began at serial 0. Use a new folder")

    restart(["--first-serial", "0"])
    expect send_part(id, 0, []) == "OK 0"
    expect send("registry", "UPDATE 0 0") == "OK 1"
    restart(["--first-serial", "3000000000"])
    expect send("registry", "STATUS").starts_with("OK 1 ")
  })
}

fn first_serial_flags(serial: Int?) -> List<Text> {
  ["--data", "data"] + (serial.map(given => List<Text>() + ["--first-serial", "{given}"]) else [])
}

test "until something is published, a server that starts is at the --first-serial it was given" {
  (first, second) = (each(none, some(7)), each(none, some(0), some(7), some(4_294_967_295)))
  began_at = first else 0
  with_flags(first_serial_flags(first).map(flag => flag[..]), () => {
    request = each("STATUS", "BEGIN", "UPDATE {began_at} 1\n- a 60 NS x", "UPDATE {began_at} 0 100")
    is_published = send("registry", request) == "OK 100"
    if second is some(given) and given != began_at and not is_published {
      message = refusal_of_first_serial(given)
      expect message.contains("--first-serial is {given},")
        and message.contains("serial {began_at}.")
    } else {
      restart(first_serial_flags(second).map(flag => flag[..]))
      expect send("registry", "STATUS")
        .starts_with("OK {if is_published { 100 } else { began_at }} ")
    }
  })
}

test "a caller with the empty zone's serial gets a full copy, unless its checksum says it's empty" {
  with_flags(["--first-serial", "2027010700"], () => {
    expect send_delegations("UPDATE 2027010700 2 2027010800", "+ bank ns1, + cafe ns1")
      == "OK 2027010800"
    if each(false, true) { restart() }
    full = open("ns1", "OPEN 2027010700")
    expect (full.kind, full.serial, full.checksum, full.size)
      == ("FULL", "2027010800", "ad61602634aedfa6", 72)
    from_empty = open("ns1", "OPEN 2027010700 0000000000000000")
    expect (from_empty.kind, from_empty.size) == ("DIFF", 72)

    expect send_delegations("UPDATE 2027010800 1", "+ shop ns1") == "OK 2027010801"
    later = open("ns1", "OPEN 2027010800")
    expect (later.kind, later.size) == ("DIFF", 36)
  })
}

test "the empty zone's serial gets a full copy when it's the default, too" {
  with_server(() => {
    expect send_delegations("UPDATE 0 1", "+ bank ns1") == "OK 1"
    offer = open("ns1", "OPEN 0")
    expect (offer.kind, offer.size) == ("FULL", 36)
  })
}

// ## Drafts

test "a draft keeps its parts through a power failure, and any publisher's connection may resume it" {
  with_server(() => {
    id = begin()
    expect send_part(id, 0, ["+ b 60 NS x", "+ a 60 NS x"]) == "OK 2"
    restart()
    sign_in("registry-other")
    expect send_part(id, each(0, 1, 3), ["+ c 60 NS x"], "registry-other") == "ERR offset 2"
    expect send_part(id, 2, ["+ A. 60 NS x"], "registry-other") == "ERR exists 1"
    expect send_part(id, 2, ["+ a 60 NS y"], "registry-other") == "OK 3"
  })
}

test "a draft isn't part of the zone, and doesn't hold up an update" {
  with_server(() => {
    id = begin()
    expect send_part(id, 0, ["+ a 60 NS x", "+ b 60 NS x"]) == "OK 2"
    expect send("ns1", "STATUS") == "OK 0 0000000000000000 0 0 0"
    expect send("ns1", "OPEN") == "ERR unready"
    publish(["+ a 60 NS x", "+ c 60 NS x"])
    expect fetch_rest("ns1", open("ns1")) == [["+ a 60 NS x", "+ c 60 NS x"]]
    expect send_part(id, 2, ["+ c 60 NS x"]) == "OK 3"
  })
}

test "a refused part adds nothing, and is gone or at the wrong offset before its lines are checked" {
  with_server(() => {
    id = begin()
    crowd = List.filled_by(255, i => "+ a 60 NS x{i}")
    expect send_part(id, 0, crowd.map(line => line[..])) == "OK 255"
    expect send_part("other", 0, ["+ a 60 NS x0"]) == "ERR gone"
    expect send_part(id, 0, ["+ a 60 NS x0"]) == "ERR offset 255"
    expect send_part(id, 255, ["+ b 60 NS x", "+ b 60 NS x"]) == "ERR exists 2"
    expect send_part(id, 255, ["+ b 60 NS x", "+ a 60 NS y", "+ a 60 NS z"]) == "ERR crowded 3"
    expect send_part(id, 255, ["+ a 60 NS y", "+ a 60 NS x0"]) == "ERR exists 2"

    set_disk_fault(:full)
    expect send_part(id, 255, ["+ b 60 NS x"]) == "ERR unsaved"
    set_disk_fault(:ok)
    expect send_part(id, 255, ["+ b 60 NS x", "+ a 60 NS y"]) == "OK 257"
  })
}

test "a draft ends when it's dropped or at the next BEGIN, even with memory full" {
  with_server(() => {
    first = begin()
    expect send_part(first, 0, ["+ a 60 NS x"]) == "OK 1"
    runtime.simulate_memory_shortage(true)
    lines = List.filled_by(100, i => "+ n{i} 60 NS x")
    expect send_part(first, 1, lines.first_items(each(1, 100)).map(line => line[..]))
      == "ERR unsaved"
    expect send_part(first, 0, lines.map(line => line[..])) == "ERR offset 1"
    expect send_part(first, 1, ["+ a 60 NS x"]) == "ERR exists 1"
    expect send_part(first, 1, []) == "OK 1"

    if each(true, false) { expect send("registry", "DROP {first}") == "OK" } else { _ = begin() }
    expect send_part(first, 1, lines.map(line => line[..])) == "ERR gone"
    runtime.simulate_memory_shortage(false)
    second = begin()
    expect send("registry", "DROP {first}") == "OK"
    expect send_part(second, 0, ["+ a 60 NS x"]) == "OK 1"
  })
}

test "a draft's time isn't changed by its parts or a restart, and its end is final" {
  with_flags(["--draft-time", "1m"], () => {
    id = begin()
    wait(30s)
    restart(["--draft-time", each("1s", "1h")])
    wait(27s)
    expect send_part(id, 0, ["+ a 60 NS x"]) == "OK 1"
    wait(4s)
    move_clock(each(0s, -1h))
    expect send_part(id, 1, []) == "ERR gone"
  })
}

test "a draft whose time ran out while the server was down is gone at once" {
  with_server(() => {
    id = begin()
    move_clock(6h)
    restart()
    expect send_part(id, 0, []) == "ERR gone"
  })
}

test "a part with a removal or too many lines closes its connection, and adds nothing" {
  with_server(() => {
    id = begin()
    rest = each("0 2\n+ a 60 NS x\n- a 60 NS x", "0 10001", "-1 0", "0")
    expect_last_reply("registry", "PART {id} {rest}\nSTATUS", "ERR syntax")
    sign_in("registry-other")
    expect send_part(id, 0, [], "registry-other") == "OK 0"
  })
}

test "a secondary can't touch a draft" {
  with_server(() => {
    id = begin()
    expect send(
      "ns1",
      each("BEGIN", "PART {id} 0 1\n+ a 60 NS x", "DROP {id}", "RELEASE {id} 0 0000000000000000"),
    ) == "ERR denied"
    expect send_part(id, 0, []) == "OK 0"
  })
}

test "of several parts at one offset at once, just one is added" {
  with_server(() => {
    id = begin()
    for i in 0..3 { sign_in("registry-{i}") }
    replies = simulate(only: [], () => {
      tasks.map_index(3, i => send_part(id, 0, ["+ a 60 NS x{i}"], "registry-{i}"))
    })

    expect replies.sorted() == ["ERR offset 1", "ERR offset 1", "OK 1"]
  })
}

test "whatever fails, a part is added whole or not at all, and a confirmed one is kept" {
  with_server(() => {
    id = begin()
    lines = ["+ a 60 NS x", "+ b 60 NS x"]
    reply = simulate(() => send_part(id, 0, lines))

    reconnect()
    again = send_part(id, 0, lines)
    expect if again == "OK 2" {
      reply != "OK 2"
    } else {
      again == "ERR offset 2" and reply != "ERR unsaved"
    }
  })
}

// ## Releases

test "exports are released as one serial each, and the server works out what changed" {
  with_flags(["--first-serial", "4294967294"], () => {
    a = begin()
    expect send_delegations("PART {a} 0 2", "+ shop ns1, + bank ns1") == "OK 2"
    expect send("ns1", "OPEN") == "ERR unready"
    expect send("ns1", "STATUS") == "OK 4294967294 0000000000000000 0 4294967294 0"
    restart()
    expect send_delegations("PART {a} 0 2", "+ shop ns1, + bank ns1") == "ERR offset 2"
    expect send_delegations("PART {a} 2 2\n+ BANK.example. 3600 NS ns2.host.net", "+ old ns1")
      == "OK 4"

    expect send_delegations("PART {a} 4 2", "+ new ns1, + shop ns1") == "ERR exists 2"
    expect send_part(a, 4, []) == "OK 4"
    expect send("registry", "RELEASE {a} 4294967294 7ccb19fb3b02ce96") == "ERR mismatch"
    for reply in ["OK 4294967295", "ERR stale 4294967295"] {
      expect send("registry", "RELEASE {a} 4294967294 7c66e5e9e957de5f") == reply
    }

    expect send_part(a, 4, []) == "ERR gone"
    full = open("ns1")
    expect (full.kind, full.serial, full.checksum, full.size)
      == ("FULL", "4294967295", "7c66e5e9e957de5f", 143)

    b = begin()
    expect send_delegations("PART {b} 0 3", "+ shop ns9, + bank ns2, + bank ns1") == "OK 3"
    expect send("registry", "RELEASE {b} 4294967295 78d1de23c0a4b015") == "OK 0"
    offer = open("ns1", "OPEN 4294967295")
    expect (offer.kind, offer.serial, offer.checksum, offer.size)
      == ("DIFF", "0", "78d1de23c0a4b015", 107)
    expect fetch_rest("ns1", offer) == [delegations("- old ns1, - shop ns1, + shop ns9")]
    expect fetch_rest("ns1", full) == [delegations("+ bank ns1, + bank ns2, + old ns1, + shop ns1")]

    c = begin()
    expect send_delegations("PART {c} 0 3", "+ shop ns9, + bank ns2, + bank ns1") == "OK 3"
    expect send_delegations("UPDATE 0 1", "+ typo ns1") == "OK 1"
    expect send("registry", "RELEASE {c} 0 78d1de23c0a4b015") == "ERR stale 1"
    expect send("registry", "RELEASE {c} 1 78d1de23c0a4b015") == "OK 2"
    nothing = open("ns1", "OPEN 0")
    expect (nothing.kind, nothing.serial, nothing.size) == ("DIFF", "2", 0)
    removal = open("ns1", "OPEN 1")
    expect removal.kind == "DIFF" and fetch_rest("ns1", removal) == [delegations("- typo ns1")]

    (d, e) = (begin(), begin())
    expect send_part(d, 0, []) == "ERR gone"
    expect send("registry", "DROP {d}") == "OK"
    expect send_part(e, 0, []) == "OK 0"
    expect send_delegations("PART {e} 0 1", "- shop ns9") == "ERR syntax"
    expect send("ns1", "DROP {e}") == "ERR denied"
    reconnect()
    expect send("registry", "RELEASE {e} 2 0000000000000000") == "OK 3"
    emptied = open("ns1", "OPEN 2")
    expect (emptied.kind, emptied.size) == ("FULL", 0)

    restart(["--draft-time", "2s"])
    brief = begin()
    wait(4s)
    expect send_part(brief, 0, []) == "ERR gone"
  })
}

test "a release that there's no room for changes nothing, and can be sent again" {
  with_server(() => {
    publish(["+ a 60 NS x"])
    request = draft(1, ["+ b 60 NS x"])
    status = send("registry", "STATUS")
    if each(true, false) { set_disk_fault(:full) } else { runtime.simulate_memory_shortage(true) }
    expect send("registry", request) == "ERR unsaved"
    expect send("registry", "RELEASE other 7 0000000000000000") == "ERR stale 1"
    expect send("registry", "RELEASE other 1 0000000000000000") == "ERR gone"
    expect send("registry", "STATUS") == status

    set_disk_fault(:ok)
    runtime.simulate_memory_shortage(false)
    expect send("registry", request) == "OK 2"
    expect fetch_rest("ns1", open("ns1")) == [["+ b 60 NS x"]]
  })
}

test "secondaries get the old zone during a release, which outlasts its draft's time" {
  with_flags(["--draft-time", "3s"], () => {
    publish(["+ a 60 NS x"])
    offer = open("ns1")
    request = draft(1, ["+ b 60 NS x"])

    // Each of the release's three changes takes this long.
    set_disk_fault(:slow(2s))
    expect write_bytes("registry", "{request}\n", 5s).bytes().is_empty()
    expect send("ns1", "OPEN 1") == "CURRENT 1 {offer.checksum}"
    expect fetch_rest("ns1", offer) == [["+ a 60 NS x"]]
    expect write_bytes("registry", "", 10s).bytes() == "OK 2\n"
  })
}

test "a release that's killed midway is undone, and its draft still expires" {
  with_flags(["--draft-time", "1m"], () => {
    publish(["+ a 60 NS x"])
    request = draft(1, ["+ b 60 NS x"])
    set_disk_fault(:slow(2s))
    expect write_bytes("registry", "{request}\n", 3s).bytes().is_empty()
    kill()
    set_disk_fault(:ok)
    start_again()
    wait(1m)
    move_clock(-1h)
    expect send("registry", request) == "ERR gone"
    expect send("registry", "UPDATE 1 0") == "OK 2"
    expect fetch_rest("ns1", open("ns1")) == [["+ a 60 NS x"]]
  })
}

test "a request that overlaps a release comes wholly before it or wholly after it" {
  set_time_limit(120s)
  with_server(() => {
    publish(["+ a 60 NS x"])
    request = draft(1, ["+ b 60 NS x"])
    id = request.split(' ').list()[1]

    // Each has the two replies and the zone if it comes first, and its reply if it comes second.
    (other, first, second) = each(
      ("UPDATE 1 1\n+ c 60 NS x", ("OK 2", "ERR stale 2", "a c"), "ERR stale 2"),
      ("PART {id} 1 1\n+ a 60 NS y", ("OK 2", "ERR mismatch", "a"), "ERR gone"),
      ("DROP {id}", ("OK", "ERR gone", "a"), "OK"),
      ("BEGIN", ("OK id", "ERR gone", "a"), "OK id"),
      (request, ("OK 2", "ERR stale 2", "b"), "ERR stale 2"),
    )
    sign_in("registry-other")
    set_disk_fault(:slow(1s))
    delay = each(0s, 0.5s, 1.5s, 2.5s)
    (released, reply) = simulate(only: [], () => {
      tasks.all(
        () => send("registry", request),
        () => {
          wait(delay)
          send("registry-other", other)
        },
      )
    })

    names = fetch_rest("ns1", open("ns1"))[0].map(line => line[2..3]).join(" ")
    shown = if other == "BEGIN" and reply.size == "OK ".size + 32 { "OK id" } else { reply[..] }
    expect (shown, released[..], names[..])
      == if released == "OK 2" { (second, "OK 2", "b") } else { first }
  })
}

test "whatever fails, a release is published whole or not at all, and a confirmed one is kept" {
  with_server(() => {
    before = ["+ a 60 NS x", "+ b 60 NS x", padding]
    after = ["+ b 60 NS y", "+ c 60 NS x", padding]
    publish(before)
    request = draft(1, after)
    sends_again = each(true, false)
    reply = simulate(() => send("registry", request))

    reconnect()
    full = open("ns1")
    if full.serial == "1" {
      expect reply != "OK 2" and fetch_rest("ns1", full) == [before.map(line => copy line)]
      expect send("registry", if sends_again { request } else { "UPDATE 1 0" }) == "OK 2"
    } else {
      expect reply != "ERR unsaved" and send("registry", request) == "ERR stale 2"
    }

    is_released = full.serial == "2" or sends_again
    expect fetch_rest("ns1", open("ns1"))[0]
      == (if is_released { after } else { before }).map(line => copy line)
    expect fetch_rest("ns1", open("ns1", "OPEN 1"))[0].join(", ")
      == if is_released { "- a 60 NS x, - b 60 NS x, + b 60 NS y, + c 60 NS x" } else { "" }
  })
}

// ## Chosen serials

test "updates and releases get the dates that the registry chooses, and keep them" {
  with_server(() => {
    expect send_delegations("UPDATE 0 3 2027010700", "+ bank ns1, + bank ns2, + shop ns1")
      == "OK 2027010700"
    expect send_delegations("UPDATE 2027010700 1", "+ typo ns1") == "OK 2027010701"
    expect send_delegations("UPDATE 2027010701 3 2027010800", "- typo ns1, - shop ns1, + shop ns9")
      == "OK 2027010800"
    expect send("registry", "STATUS") == "OK 2027010800 78d1de23c0a4b015 108 0 0"

    offer = open("ns1", "OPEN 2027010700")
    expect (offer.kind, offer.serial, offer.checksum, offer.size)
      == ("DIFF", "2027010800", "78d1de23c0a4b015", 72)
    expect fetch_rest("ns1", offer) == [delegations("- shop ns1, + shop ns9")]
    for skipped in [2027010702, 2027010799] {
      full = open("ns1", "OPEN {skipped}")
      expect (full.kind, full.size) == ("FULL", 108)
    }

    expect send("ns1", "OPEN 2027010800") == "CURRENT 2027010800 78d1de23c0a4b015"

    for chosen in [2027010800, 2027010702, 4174494448] {
      expect send("registry", "UPDATE 2027010800 0 {chosen}") == "ERR behind"
    }

    expect send_delegations("UPDATE 2027010800 1 5", "- typo ns1") == "ERR behind"
    expect send("registry", "UPDATE 7 0 3") == "ERR stale 2027010800"
    expect send("registry", "UPDATE 2027010800 0 4294967296") == "ERR syntax"

    reconnect()
    a = begin()
    expect send_delegations("PART {a} 0 3", "+ bank ns1, + bank ns2, + cafe ns1") == "OK 3"
    expect send("registry", "RELEASE {a} 2027010800 0000000000000000 2027010800") == "ERR behind"
    expect send("registry", "RELEASE {a} 2027010800 d8d00de8d74caaf5 2027010900") == "OK 2027010900"
    kill()
    start_again()
    later = open("ns1", "OPEN 2027010800")
    expect (later.kind, later.serial, later.size) == ("DIFF", "2027010900", 72)
    expect fetch_rest("ns1", offer) == [delegations("- shop ns1, + shop ns9")]
    expect send("registry", "UPDATE 2027010900 0") == "OK 2027010901"
  })
}

test "a jump counts as one update, however far it goes" {
  with_flags(["--first-serial", "4294967290", "--keep-serials", "2"], () => {
    expect send_delegations("UPDATE 4294967290 3 4294967295", "+ bank ns1, + bank ns2, + shop ns1")
      == "OK 4294967295"
    expect send_delegations("UPDATE 4294967295 1 1000", "+ typo ns1") == "OK 1000"
    expect send_delegations("UPDATE 1000 1 2147484647", "+ cafe ns1") == "OK 2147484647"
    offer = open("ns1", "OPEN 4294967295")
    expect (offer.kind, offer.size) == ("DIFF", 72)

    expect send("registry", "UPDATE 2147484647 0") == "OK 2147484648"
    (full, difference) = (open("ns1", "OPEN 4294967295"), open("ns1", "OPEN 1000"))
    expect (full.kind, full.size, difference.kind, difference.size) == ("FULL", 180, "DIFF", 36)
    expect send("ns1", "CLOSE {offer.id}") == "OK"
    expect oldest_held() == "1000"
  })
}

test "a serial that's behind is refused after stale, and before everything else" {
  with_flags(["--first-serial", "7"], () => {
    lines = List.filled_by(100, i => "+ n{i} 60 NS x").join("\n")
    if each(true, false) { set_disk_fault(:full) } else { runtime.simulate_memory_shortage(true) }
    for (base, reply) in [(7, "ERR behind"), (6, "ERR stale 7")] {
      expect send("registry", "UPDATE {base} 100 6\n{lines}") == reply
      expect send("registry", "RELEASE other {base} 0000000000000000 6") == reply
    }

    expect send("registry", "UPDATE 7 100 9\n{lines}") == "ERR unsaved"
    expect send("ns1", "OPEN") == "ERR unready"
  })
}

test "a last word that isn't a serial closes the connection" {
  with_server(() => {
    request = each("UPDATE 0 0", draft(0, []))
    word = each("", "-1", "+1", "x", "4294967296", "1 2")
    expect_last_reply("registry", "{request} {word}\nSTATUS", "ERR syntax")
  })
}

test "of several serials that are chosen at once, the zone gets the one that's confirmed" {
  with_server(() => {
    requests = ["{draft(0, [])} 100", "UPDATE 0 0 200", "UPDATE 0 0"]
    for i in 0..3 { sign_in("registry-{i}") }
    replies = simulate(only: [], () => tasks.map_index(3, i => send("registry-{i}", requests[i])))

    serial = open("ns1").serial
    expect replies == ["100", "200", "1"].map(own => if own == serial {
      "OK {own}"
    } else {
      "ERR stale {serial}"
    })
  })
}

test "whatever fails, a chosen serial is published with its records, or else is forgotten" {
  with_server(() => {
    publish(["+ a 60 NS x"])
    request = if each(true, false) {
      "UPDATE 1 1 2027010700\n+ b 60 NS x"
    } else {
      "{draft(1, ["+ a 60 NS x", "+ b 60 NS x"])} 2027010700"
    }

    reply = simulate(() => send("registry", request))

    reconnect()
    full = open("ns1")
    if full.serial == "1" {
      expect reply != "OK 2027010700" and send("registry", "UPDATE 1 0") == "OK 2"
    } else {
      expect reply != "ERR unsaved" and full.serial == "2027010700"
      expect fetch_rest("ns1", full) == [["+ a 60 NS x", "+ b 60 NS x"]]
    }
  })
}

// Takes the serial from 100 all the way round to 100 again, where the zone has b in place of a.
// Returns the checksums of those two versions.
fn reuse_a_serial() -> (Text, Text) {
  expect send("registry", "UPDATE 0 2 100\n{padding}\n+ a 60 NS x") == "OK 100"
  first = send("ns1", "STATUS")
  expect send("registry", "UPDATE 100 1 2000000000\n- a 60 NS x") == "OK 2000000000"
  expect send("registry", "UPDATE 2000000000 0 4000000000") == "OK 4000000000"
  expect send("registry", "UPDATE 4000000000 1 100\n+ b 60 NS x") == "OK 100"
  second = send("ns1", "STATUS")
  (first.split(' ').list()[2], second.split(' ').list()[2])
}

test "a serial that has come round again needs a checksum to say which copy it is" {
  with_server(() => {
    (first, second) = reuse_a_serial()
    expect open("ns1", "OPEN 100").kind == "FULL"
    expect send("ns1", "OPEN 100 {second}") == "CURRENT 100 {second}"
    expect fetch_rest("ns1", open("ns1", "OPEN 100 {first}")) == [["- a 60 NS x", "+ b 60 NS x"]]

    publish(["+ c 60 NS x"])
    expect open("ns1", "OPEN 100").kind == "FULL"
    expect fetch_rest("ns1", open("ns1", "OPEN 100 {second}")) == [["+ c 60 NS x"]]
    expect open("ns1", "OPEN 2000000000").kind == "DIFF"
  })
}

test "a caller older than the history gets a full copy, even if its serial has come round again" {
  with_flags(["--keep-serials", "1"], () => {
    (first, second) = reuse_a_serial()
    expect oldest_held() == "4000000000"
    restart()
    for replica in ["100", "100 {first}"] { expect open("ns1", "OPEN {replica}").kind == "FULL" }
    expect send("ns1", "OPEN 100 {second}") == "CURRENT 100 {second}"

    // This one was skipped the first time round.
    publish([])
    expect send("ns1", "OPEN 101") == "CURRENT 101 {second}"
  })
}

test "a serial that has come round to the same records needs no checksum" {
  with_server(() => {
    publish(["+ a 60 NS x"])
    for (base, chosen) in [(1, 2_000_000_000), (2_000_000_000, 4_000_000_000), (4_000_000_000, 1)] {
      expect send("registry", "UPDATE {base} 0 {chosen}") == "OK {chosen}"
    }

    expect send("ns1", "OPEN 1") == "CURRENT 1 11f5b543544bdff3"
  })
}

// ## Full copies

test "a page is filled with whole names, and a name that's too large gets its own" {
  with_flags(["--page-size", "24"], () => {
    publish(["+ e 60 NS x", "+ a 60 NS x", "+ d 60 NS x", "+ e 60 NS y", "+ b 60 NS x"])
    publish(["+ c 60 NS x", "+ c 60 NS y", "+ c 60 NS z"])
    offer = open("ns1")
    expect (offer.kind, offer.serial, offer.size) == ("FULL", "2", 96)
    expect fetch_rest("ns1", offer) == [
      ["+ a 60 NS x", "+ b 60 NS x"],
      ["+ c 60 NS x", "+ c 60 NS y", "+ c 60 NS z"],
      ["+ d 60 NS x"],
      ["+ e 60 NS x", "+ e 60 NS y"],
    ]
  })
}

test "a transfer resumes at its own serial, after updates and a power failure" {
  with_flags(["--page-size", "1"], () => {
    publish(["+ a 60 NS x", "+ b 60 NS x", "+ d 60 NS x"])
    offer = open("ns1")
    first = fetch("ns1", offer, ".")
    publish(["- a 60 NS x", "- b 60 NS x", "+ c 60 NS x", "+ d 60 NS y", "+ e 60 NS x"])

    restart()
    expect fetch("ns1", offer, ".") == first
    expect fetch_rest("ns1", offer, "a") == [["+ b 60 NS x"], ["+ d 60 NS x"]]
  })
}

test "a closed transfer is gone, and closing it again does no harm" {
  with_server(() => {
    publish([])
    offer = open("ns1")
    for _ in 0..2 { expect send("ns1", "CLOSE {offer.id}") == "OK" }
    expect send("ns1", "PAGE {offer.id} .") == "ERR gone"
  })
}

test "a secondary's ninth transfer ends its first, and nobody else's" {
  with_server(() => {
    publish([])
    sign_in("ns2")
    other = open("ns2")
    offers = List.filled_by(9, _ => open("ns1"))
    expect send("ns1", "PAGE {offers[0].id} .") == "ERR gone"
    for offer in offers[1..] { expect fetch("ns1", offer, ".").is_last }
    expect fetch("ns2", other, ".").is_last
  })
}

test "the ninth transfer still ends the first after a restart with the clock set back" {
  with_server(() => {
    publish([])
    earlier = List.filled_by(8, _ => open("ns1"))
    power_loss()
    move_clock(-1h)
    start_again()
    later = List.filled_by(2, _ => open("ns1"))
    for offer in earlier[..2] { expect send("ns1", "PAGE {offer.id} .") == "ERR gone" }
    for offer in earlier[2..] + later { expect fetch("ns1", offer, ".").is_last }
  })
}

// ## Differences

test "a difference has just the net changes, across a wrap, with each name's together" {
  with_flags(["--first-serial", "4294967293", "--page-size", "1"], () => {
    publish([padding, "+ a 60 NS x", "+ back 60 NS x", "+ z 60 NS x"])
    publish(["+ brief 60 NS x", "- back 60 NS x", "- z 60 NS x"])
    publish(["- a 60 NS x", "+ z 60 NS brief"])
    publish(["- brief 60 NS x", "+ back 60 NS x", "- z 60 NS brief", "+ z 60 NS y"])

    offer = open("ns1", "OPEN 4294967294")
    publish(["+ a 60 NS x", "+ z 60 NS late"])
    expect (offer.kind, offer.serial, offer.size) == ("DIFF", "1", 36)
    expect fetch_rest("ns1", offer) == [["- z 60 NS x", "+ z 60 NS y"], ["- a 60 NS x"]]
  })
}

test "changes that all cancel out leave one empty page" {
  with_server(() => {
    publish(["+ a 60 NS x"])
    publish(["- a 60 NS x"])
    offer = open("ns1", "OPEN 0 0000000000000000")
    expect (offer.kind, offer.serial, offer.size) == ("DIFF", "2", 0)
    expect fetch_rest("ns1", offer) == [[]]
  })
}

test "the full copy is sent once it's smaller by a byte" {
  with_server(() => {
    (server, kind) = each(("x", "DIFF"), ("xx", "FULL"))
    publish(["+ a 60 NS x", "+ b 60 NS {server}"])
    publish(["- b 60 NS {server}"])
    offer = open("ns1", "OPEN 1")
    expect (offer.kind, offer.size) == (kind, 12)
  })
}

test "a caller that's up to date opens nothing" {
  with_server(() => {
    publish([])
    expect send("ns1", each("OPEN 1", "OPEN 1 0000000000000000")) == "CURRENT 1 0000000000000000"
    expect send("ns1", "STATUS") == "OK 1 0000000000000000 0 0 0"
  })
}

test "a copy that the registry never published is replaced in full" {
  with_server(() => {
    publish([padding])
    first = open("ns1")
    publish(["+ a 60 NS x"])
    expect open("ns1", "OPEN 1 {first.checksum}").kind == "DIFF"
    for replica in ["3", "4294967295", "1 0123456789abcdef", "2 {first.checksum}"] {
      expect open("ns1", "OPEN {replica}").kind == "FULL"
    }
  })
}

test "a difference can't be resumed from a name that has no place in it" {
  with_server(() => {
    publish([padding])
    publish(["+ a 60 NS x"])
    offer = open("ns1", "OPEN 1")
    publish(["+ late 60 NS x"])
    expect send("ns1", "PAGE {offer.id} {each("padding", "late", "unknown")}") == "ERR cursor"
  })
}

// ## History

test "a caller older than the retained history gets a full copy" {
  // Each of these limits has room for the last two updates, and not for three.
  with_flags(each(["--keep-serials", "2"], ["--keep-bytes", "200"]), () => {
    for line in [padding, "+ a 60 NS x", "+ b 60 NS x", "+ c 60 NS x"] { publish([line]) }
    expect open("ns1", "OPEN 2").kind == "DIFF"
    expect open("ns1", "OPEN 1").kind == "FULL"
  })
}

test "history is trimmed to the window, except for what an open transfer needs" {
  with_flags(["--keep-serials", "1"], () => {
    for line in [padding, "+ a 60 NS x"] { publish([line]) }
    difference = open("ns1", "OPEN 1")
    full = open("ns1")
    for line in ["- a 60 NS x", "+ b 60 NS x", "+ c 60 NS x"] { publish([line]) }
    expect oldest_held() == "1"
    expect fetch_rest("ns1", difference) == [["+ a 60 NS x"]]

    // What's only held for another transfer isn't offered.
    expect open("ns1", "OPEN 1").kind == "FULL"

    expect send("ns1", "CLOSE {difference.id}") == "OK"
    expect oldest_held() == "2"
    expect fetch_rest("ns1", full) == [["+ a 60 NS x", padding]]

    expect send("ns1", "CLOSE {full.id}") == "OK"
    expect oldest_held() == "4"
  })
}

test "the history of long names keeps to --keep-bytes" {
  with_flags(["--keep-bytes", "1500"], () => {
    // Each update's history holds its 253-byte name twice, so there's room for two of them.
    label = "a".repeat(63)
    for i in 0..10 {
      publish(["+ {label}.{label}.{label}.{i.zero_pad(61)} 60 NS x"])
    }

    expect oldest_held() == "8"
  })
}

test "more history than one change may trim is all trimmed at the next turn" {
  with_flags(["--keep-serials", "0"], () => {
    publish([])
    offer = open("ns1")
    lines = List.filled_by(5_000, i => "+ n{i} 60 NS x")
    publish(lines.map(line => line[..]))
    for line in ["+ a 60 NS x", "+ b 60 NS x"] { publish([line]) }
    expect send("ns1", "CLOSE {offer.id}") == "OK"
    wait(1s)
    expect send("ns1", "STATUS").ends_with(" 4 0")
  })
}

test "a transfer's time isn't extended by fetching its pages, or by a restart" {
  with_flags(["--transfer-time", "1m"], () => {
    publish([])
    offer = open("ns1")
    wait(30s)
    restart()
    wait(25s)
    expect fetch("ns1", offer, ".").is_last
    wait(7s)
    expect send("ns1", "PAGE {offer.id} .") == "ERR gone"
  })
}

test "an abandoned transfer expires, and lets its history go" {
  with_flags(["--keep-serials", "0", "--transfer-time", "1m"], () => {
    publish([])
    offer = open("ns1")
    publish(["+ a 60 NS x"])
    wait(55s)
    expect oldest_held() == "1"
    wait(5s)
    expect oldest_held() == "2"
    expect send("ns1", "PAGE {offer.id} .") == "ERR gone"
  })
}

test "a transfer ends once more than --hold-bytes has been published since its serial" {
  flags = ["--first-serial", "7", "--keep-serials", "1"]
  with_flags(flags + ["--hold-bytes", "100000"], () => {
    publish([])
    publish(["+ a.example 3600 NS ns1.host.net"])
    early = open("ns1")
    expect (early.kind, early.serial, early.size) == ("FULL", "9", 33)
    for i in 0..10 { publish(["+ b{i}.example 3600 NS ns1.host.net"]) }
    wait(3s)
    expect fetch_rest("ns1", early) == [["+ a.example 3600 NS ns1.host.net"]]
    expect send("ns1", "STATUS").ends_with(" 9 1")

    lines = List.filled_by(10_000, i => "+ n{i}.example 3600 NS ns1.host.net")
    publish(lines.map(line => line[..]))
    sign_in("ns2")
    late = open("ns2")
    expect (late.kind, late.serial) == ("FULL", "20")
    wait(3s)
    expect send("ns1", "PAGE {early.id} .") == "ERR gone"
    expect send("ns1", "STATUS").ends_with(" 19 1")
    expect fetch_rest("ns2", late).sum(page => page.size) == 10_011

    restart(flags)
    reconnect(["ns2"])
    expect send("ns1", "PAGE {early.id} .") == "ERR gone"
    expect not fetch("ns2", late, ".").is_last
  })
}

test "a restart's --hold-bytes applies to the byte to a transfer that's open, even with no room" {
  with_server(() => {
    for line in [padding, "+ a 60 NS x"] { publish([line]) }
    offer = open("ns1", each("OPEN", "OPEN 1"))
    for _ in 0..2 { publish([]) }  // Each counts for 45 bytes.

    runtime.simulate_memory_shortage(each(false, true))
    restart(["--hold-bytes", "90"])
    wait(2s)
    expect fetch("ns1", offer, ".").is_last
    restart(["--hold-bytes", "89"])
    wait(1.1s)
    expect send("ns1", "PAGE {offer.id} .") == "ERR gone"
  })
}

test "a caller whose history is trimmed while its request waits gets a full copy" {
  with_flags(["--keep-serials", "1"], () => {
    for line in [padding, "+ a 60 NS x"] { publish([line]) }
    expect oldest_held() == "1"

    // On a slow disk, the trim that follows this update has begun but isn't yet saved.
    set_disk_fault(:slow(3s))
    publish(["+ b 60 NS x"])
    wait(1.5s)
    expect send("ns1", "STATUS").ends_with(" 1 0")
    offer = open("ns1", "OPEN 1")
    expect (offer.kind, offer.serial) == ("FULL", "3")
  })
}

// ## Races and failures

test "secondaries each get exactly their serial while the registry publishes and trims" {
  with_flags(["--keep-serials", "1", "--page-size", "1"], () => {
    // The zone at each serial has the names a, b and c, whose server is numbered with that serial.
    publish(["+ a 60 NS x1", "+ b 60 NS x1", "+ c 60 NS x1"])
    for i in 0..2 { sign_in("ns1-{i}") }
    simulate(only: [], () => {
      _ = tasks.all(
        () => {
          for serial in 1..4 {
            publish(["a", "b", "c"].flat_map(name => renumber(name, serial)).map(line => line[..]))
            wait(500ms)
          }
        },
        () => tasks.map_index(2, i => {
          wait(600ms * i)
          offer = open("ns1-{i}")
          wait(1s)
          expect fetch_rest("ns1-{i}", offer).flat_map(page => page)
            == ["a", "b", "c"].map(name => "+ {name} 60 NS x{offer.serial}")
        }),
      )
    })
  })
}

fn renumber(name: Str, serial: Int) -> List<Text> {
  ["- {name} 60 NS x{serial}", "+ {name} 60 NS x{serial + 1}"]
}

// `simulate` runs each of these many times, with a crash, a power loss or a bad disk at each step.
test "whatever fails, an update is published whole or not at all, and a confirmed one is kept" {
  with_server(() => {
    publish([padding, "+ a 60 NS x"])
    reply = simulate(() => send("registry", "UPDATE 1 2\n- a 60 NS x\n+ b 60 NS x"))

    reconnect()
    full = open("ns1")
    if full.serial == "1" {
      expect reply != "OK 2" and fetch_rest("ns1", full) == [["+ a 60 NS x", padding]]
    } else {
      expect reply != "ERR unsaved" and fetch_rest("ns1", full) == [["+ b 60 NS x", padding]]
      expect fetch_rest("ns1", open("ns1", "OPEN 1")) == [["- a 60 NS x", "+ b 60 NS x"]]
    }
  })
}

test "whatever fails as a transfer is opened, one that was offered can be finished" {
  with_flags(["--keep-serials", "1"], () => {
    for line in [padding, "+ a 60 NS x"] { publish([line]) }
    reply = simulate(() => send("ns1", "OPEN 1"))

    reconnect()
    expect send("registry", "UPDATE 2 1\n- a 60 NS x") == "OK 3"
    wait(2s)
    if reply.split(' ').list()[..] is [kind, id, serial, checksum, size] {
      expect (kind, serial, size) == ("DIFF", "2", "12")
      offer = client.Offer { kind, id, serial, checksum, size: 12 }
      expect fetch_rest("ns1", offer) == [["+ a 60 NS x"]]
    }
  })
}

test "whatever fails while history is trimmed, an open transfer can be finished" {
  with_flags(["--keep-serials", "0"], () => {
    publish(["+ a 60 NS x"])
    earlier = open("ns1")
    publish(["+ b 60 NS x"])
    offer = open("ns1")
    publish(["- a 60 NS x", "+ c 60 NS x"])
    simulate(() => {
      _ = send("ns1", "CLOSE {earlier.id}")
      wait(1.5s)
    })

    reconnect()
    expect fetch_rest("ns1", offer) == [["+ a 60 NS x", "+ b 60 NS x"]]
  })
}

test "a server that restarts on a full disk still serves an open transfer" {
  with_server(() => {
    publish(["+ a 60 NS x"])
    offer = open("ns1")
    set_disk_fault(:full)
    restart()
    expect fetch_rest("ns1", offer) == [["+ a 60 NS x"]]
  })
}

test "a shutdown doesn't wait for idle callers" {
  with_server(() => {
    since = checkpoint()
    send_sigterm()
    expect since.exit_codes() == [0]
    elapsed_ms = checkpoint().at - since.at
    expect elapsed_ms < 1_000
  })
}
