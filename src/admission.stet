// Who gets a connection. All of the limits on how many there may be are here.
//
// Each connection has one of the listener's places. Once it has said who it is, it also needs a
// slot under each limit in `try_admit`, and there are fewer of those. The other places are for
// callers that are signing in, or a publisher would lose its room to secondaries that are about to
// be refused.
import net
import server/listener
import server/slots
import ./access { Caller, Role }
import ./rejection { Rejection }

const signed_in_memory = 256 << 10  // A page of the default size, and the copies made to send it.
const kept_for_publishers = 8

// The listener has as many places as fit in half of the memory and in three quarters of the limit
// on open files.
pub fn with_places(options: listener.Options) -> listener.Options {
  listener.Options {
    ..options,
    files_per_connection: 0,
    memory_per_connection: signed_in_memory / 2,  // At most half of them may be signed in.
  }
}

fn max_signed_in() -> Int {
  places = with_places(listener.Options {})

  // A caller that's signing in takes little memory, so there can be as many of those again. This is
  // README.md's two for each MB.
  by_memory = listener.Options { ..places, memory_per_connection: signed_in_memory }

  // It takes a file like any other, so where files are the limit, an eighth of the places are kept
  // for signing in. Seven eighths of three quarters is just under README.md's two thirds.
  by_files = places.effective_max_connections() * 7 / 8
  min(by_memory.effective_max_connections(), by_files)
}

// Runs `serve` if there's room for this caller, and else returns false. Neither one caller nor all
// of the secondaries may take all of the room.
pub fn try_admit<E>(caller: Caller, max_per_caller: Int, serve: fn() fails E) -> Bool {
  total = max_signed_in()
  share = if caller.role is :secondary { max(total - kept_for_publishers, 0) } else { total }
  with_slot("caller {caller.key()}", max_per_caller, () => {
    with_slot("role {caller.role.name}", share, () => {
      with_slot("all", total, () => {
        serve()
        true
      })
    })
  })
}

fn with_slot<E>(key: Str, max_per_key: Int, run: fn() -> Bool fails E) -> Bool {
  slots.try_run(slots.Limit { name: "connections", max_per_key }, key, run) else false
}

pub fn turn_away(edit connection: listener.Connection, role: Role) {
  connection.send(Rejection.busy.reply())

  // The listener would keep its place for as long as it went on sending, which a publisher may
  // need.
  if role is :secondary {
    connection.flush()
    Net.close(connection.socket)
  }
}
