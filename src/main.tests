// Runs the real main on a simulated network, disk and clock, and tests how it starts and stops.
// The tests of what it does in between are in scenes/, with a file for each subject.
import server/scenarios { checkpoint, kill, power_loss, send_sigterm, start }
import ./client { begin, reconnect, send, send_part, sign_in }

with scenarios

// Runs `scenario` with the connections "registry" and "ns1" signed in.
pub fn with_flags(flags: [Str], scenario: fn()) {
  scenarios.run(main, settings: client.settings.map(setting => setting[..]) + flags, () => {
    for connection in ["registry", "ns1"] { sign_in(connection) }
    scenario()
  })
}

pub fn with_server(scenario: fn()) { with_flags([], scenario) }

// Runs `scenario` with just these variables and flags, and nobody signed in.
pub fn with_settings(settings: [Text], scenario: fn()) {
  given = settings.map(setting => setting[..])
  scenarios.run(main, settings: given + ["--listen", "127.0.0.1:8090"], scenario)
}

// Cuts the power, and starts the server again.
pub fn restart(flags: [Str] = []) {
  power_loss()
  start_again(flags)
}

// Starts a server that has stopped, and signs "registry" and "ns1" in again. Any flags replace the
// earlier ones.
pub fn start_again(flags: [Str] = []) {
  start(if flags.is_empty() { [] } else { client.settings + flags.map(flag => copy flag) })
  reconnect()
}

// ## Tokens

// Runs the server with these two lists, and returns what it says as it refuses to start.
fn refusal(publishers: Str, secondaries: Str) -> Text {
  var message = ""
  variables = ["PUBLISHERS={publishers}", "SECONDARIES={secondaries}"]
  scenarios.run(main, autostart: false, settings: variables.map(setting => setting[..]), () => {
    server = scenarios.start_command("--listen 127.0.0.1:8090")
    expect server.wait_for_exit(5s) == 2
    expect server.stdout().is_empty()
    expect scenarios.count_files_containing("") == 0
    message = server.stderr()
  })

  message
}

test "the server won't start with a token that's short, has a space or is in both lists" {
  (publishers, secondaries, reason) = each(
    ("registry:0123456789abcde", "ns1:0123456789abcdefg", "PUBLISHERS: a token is under 16 bytes"),
    ("registry:0123456789abcdef", "ns1:0123456789 abcdefgh", "SECONDARIES: a token has a space"),
    (
      "registry:0123456789abcdef",
      "ns1:0123456789abcdef",
      "PUBLISHERS: a token is also in SECONDARIES",
    ),
  )
  message = refusal(publishers, secondaries)
  expect message.contains(reason) and not message.contains("0123456789")
}

type ListForm = pairs | json

// A list of tokens for the caller "a name", in which `token` comes before or after a good one.
fn token_list(form: ListForm, token: Str, good: Str, is_first: Bool) -> Text {
  tokens = if is_first { [token, good] } else { [good, token] }
  match form {
    :pairs => tokens.map(it => "a name:{it}").join(",")
    :json => "\{{tokens.map(it => "\"{it.replace("z", `\u007a`)}\": \"a name\"").join(", ")}}"
  }
}

test "wherever a token is listed, it's refused unless it's safe, and else signs in to just its role" {
  (token, is_safe) = each(
    ("zq", false),
    ("zq3456789012345", false),
    ("zq34567890123456", true),
    ("zq:4567890123456", true),
    ("zqééééééé", true),
    ("zq345678 90123456", false),
    ("zq34567890123456 ", false),
    ("zq-of-the-other-role", false),
  )
  own = token_list(each(ListForm.all), token, "zq-of-the-same-role", is_first: each(true, false))
  other = "b:zq-of-the-other-role"
  (variable, publishers, secondaries, role, other_role) = each(
    ("PUBLISHERS", own[..], other, "publisher", "secondary"),
    ("SECONDARIES", other, own[..], "secondary", "publisher"),
  )
  if not is_safe {
    message = refusal(publishers, secondaries)
    expect message.contains(variable) and not message.contains("zq")
    return
  }

  with_settings(["PUBLISHERS={publishers}", "SECONDARIES={secondaries}"], () => {
    expect send("caller", "AUTH {role} {token}") == "OK"
    expect send("stranger", "AUTH {other_role} {token}") == "ERR denied"
  })
}

// ## The first serial

// Stops the server, and returns what it says as it refuses to start with this `--first-serial`.
fn refusal_of_first_serial(serial: Int) -> Text {
  kill()
  server = scenarios.start_command("--listen 127.0.0.1:8090 --first-serial {serial}")
  expect server.wait_for_exit(5s) == 2
  expect server.stdout().is_empty()
  server.stderr()
}

fn first_serial_flags(serial: Int?) -> List<Text> {
  ["--data", "data"] + (serial.map(given => List<Text>() + ["--first-serial", "{given}"]) else [])
}

test "a --first-serial that comes too late for an unpublished folder stops the server" {
  with_server(() => {
    id = begin()
    expect refusal_of_first_serial(3_000_000_000)
      .contains("--first-serial is 3000000000, but this folder began at serial 0. Use a new folder")

    restart(["--first-serial", "0"])
    expect send_part(id, 0, []) == "OK 0"
    expect send("registry", "UPDATE 0 0") == "OK 1"
    restart(["--first-serial", "3000000000"])
    expect send("registry", "STATUS").starts_with("OK 1 ")
  })
}

test "until something is published, a server that starts is at the --first-serial it was given" {
  (first, second) = (each(none, some(7)), each(none, some(0), some(7), some(4_294_967_295)))
  began_at = first else 0
  with_flags(first_serial_flags(first).map(flag => flag[..]), () => {
    request = each("STATUS", "BEGIN", "UPDATE {began_at} 1\n- a 60 NS x", "UPDATE {began_at} 0 100")
    is_published = send("registry", request) == "OK 100"
    if second is some(given) and given != began_at and not is_published {
      message = refusal_of_first_serial(given)
      expect message.contains("--first-serial is {given},")
        and message.contains("serial {began_at}.")
    } else {
      restart(first_serial_flags(second).map(flag => flag[..]))
      expect send("registry", "STATUS")
        .starts_with("OK {if is_published { 100 } else { began_at }} ")
    }
  })
}

// ## Stopping

test "a shutdown doesn't wait for idle callers" {
  with_server(() => {
    since = checkpoint()
    send_sigterm()
    expect since.exit_codes() == [0]
    elapsed_ms = checkpoint().at - since.at
    expect elapsed_ms < 1_000
  })
}
