// Handles one connection: it signs the caller in, and then reads and answers each request.
import error
import net
import tasks
import server/listener
import ./access { Caller, Credentials, Publisher }
import ./admission
import ./commands { Settings }
import ./inbox { Inbox }
import ./protocol { Change }
import ./rejection { Rejection }
import ./turns { in_turn }

const signed_in_idle_timeout = 5m

pub const options: listener.Options = admission.with_places(listener.Options {
  idle_timeout: 10s,
  request_read_timeout: 2m,
  shutdown_timeout: 4s,
})

pub fn handle_connection(
  edit connection: listener.Connection,
  credentials: Credentials,
  settings: Settings,
) {
  connection.mark_idle()  // A shutdown doesn't wait for a connection that is between requests.
  caller = sign_in(edit connection, credentials) catch Rejection(reason) {
    return connection.send(reason.reply())
  }

  is_admitted = admission.try_admit(caller, settings.connections_per_caller, () => {
    serve(edit connection, caller, settings)
  })

  if not is_admitted { admission.turn_away(edit connection, caller.role) }
}

fn serve(edit connection: listener.Connection, caller: Caller, settings: Settings) {
  connection.send("OK\n")
  connection.idle_timeout = signed_in_idle_timeout
  loop {
    connection.mark_idle()
    reply = respond(edit connection, caller, settings) catch e {
      match e {
        listener.EndReason(reason) => fail reason
        Rejection(reason) => {
          if reason.ends_connection() { return connection.send(reason.reply()) }
          reason.reply()
        }
        error.Error(failure) => {
          Log.line("can't save a change: {failure}")
          reply_to_failure(failure)
        }
        tasks.StopReport(report) => {
          Log.line("can't save a change: {report}")
          reply_to_lost_change(may_be_saved: report.had_side_effect)
        }
      }
    }

    connection.send(reply)
  }
}

fn reply_to_failure(failure: error.Error) -> Text {
  if failure.status == 413 { return Rejection.large.reply() }  // The store counts names too.
  reply_to_lost_change(may_be_saved: not failure.had_no_effect())
}

fn reply_to_lost_change(may_be_saved: Bool) -> Text {
  if may_be_saved { "ERR unconfirmed\n" } else { Rejection.unsaved.reply() }
}

fn sign_in(edit connection: listener.Connection, credentials: Credentials) -> Caller {
  (role, token) = protocol.parse_sign_in(read_line(edit connection)) else fail Rejection.denied
  credentials.sign_in(connection.socket, role, token)
}

fn respond(edit connection: listener.Connection, caller: Caller, settings: Settings) -> Text {
  match protocol.parse(read_line(edit connection)) else fail Rejection.syntax {
    :status => commands.status()
    :change(change) => make_change(edit connection, caller.as_publisher(), change, settings)
    :open(replica) => commands.open(caller.as_secondary(), replica, settings)
    :page(id, after) => commands.page(caller.as_secondary(), id, after, settings)
    :close(id) => commands.close(caller.as_secondary(), id)
  }
}

fn make_change(
  edit connection: listener.Connection,
  publisher: Publisher,
  change: Change,
  settings: Settings,
) -> Text {
  // Its lines are read before its turn, so that a slow publisher doesn't hold up the others.
  lines = Inbox.receive(change, () => {
    change.parse_edit(read_line(edit connection)) else fail Rejection.syntax
  })

  if change is :release(..) { connection.flush() }  // Earlier replies shouldn't wait for this one.
  in_turn(() => match change {
    :update(base, _, chosen) => commands.update(publisher, base, lines, chosen)
    :begin => commands.begin(publisher, settings)
    :part(id, offset, _) => commands.add_part(publisher, id, offset, lines)
    :release(id, base, checksum, chosen) => commands.release(publisher, id, base, checksum, chosen)
    :drop(id) => commands.drop(publisher, id)
  })
}

fn read_line(edit connection: listener.Connection) -> Text {
  connection.read_line(protocol.max_line_size).into_text() else fail Rejection.syntax
}

// The listener calls this whenever a connection ends, unless handle_connection returned normally.
pub fn send_goodbye(socket: net.Conn, reason: listener.EndReason) {
  match reason {
    :full => _ = Net.write(socket, Rejection.busy.reply())
    :too_long => _ = Net.write(socket, Rejection.syntax.reply())
    :draining | :idle | :stopped(_) | :closed | :aborted => {}
  }
}
