// Brings a registry's secondary name servers up to date. README.md describes the protocol.
import cli
import net
import system
import tasks
import server/listener
import server/rules
import server/saved_state
import ./access { Credentials }
import ./commands { Settings }
import ./drafts
import ./pages { PageSize }
import ./serials { Serial }
import ./state { database }
import ./talk
import ./upkeep
import ./zone { Retention }

// **Access.** The only ways to publish or to change a draft take a Publisher, and the only ways to
// read a page take a Secondary.
claim never uses zone.Zone.publish except [commands.update]
claim never uses zone.Zone.publish_next except [commands.update, commands.release]
claim never uses zone.Zone.set_records except [commands.update, commands.release]
claim never uses drafts.Drafts.begin except [commands.begin]
claim never uses drafts.Drafts.add except [commands.add_part]
claim never uses drafts.Drafts.drop except [commands.drop]
claim never uses zone.Zone.full_page except [state.State.page, commands.open]
claim never uses zone.Zone.difference_page except [state.State.page, commands.open]

type TimeLimit = Duration where it >= 1s
type ConnectionCount = Int where it >= 1

data Options is cli.Cli {
  listen: net.Address,  // where publishers and secondaries connect
  data: cli.File?,  // the folder that holds the zone (data by default)
  first_serial: Serial?,  // the serial of a new folder's empty zone (0 by default)
  page_size: PageSize = 65_536,  // how many bytes of records fit in a page
  keep_serials: Size = 100_000,  // how many updates back a difference may start
  keep_bytes: Size = 67_108_864,  // roughly how much memory that history may take
  hold_bytes: Size = 268_435_456,  // how much history may be published while a transfer stays open
  transfer_time: TimeLimit = 6h,  // how long a transfer may stay open
  draft_time: TimeLimit = 6h,  // how long a draft may wait to be released
  connections_per_caller: ConnectionCount = 64,  // how many each publisher or secondary may have
}

fn run_listener(address: net.Address, credentials: Credentials, settings: Settings) {
  has_listened = listener.serve(
    address.host,
    address.port,
    talk.options,
    port => Console.line("listening on {address.line_with_port(port)}"),
    connection => talk.handle_connection(edit connection, credentials, settings),
    talk.send_goodbye,
    background: () => upkeep.run(settings.retention, settings.hold_bytes),
  )
  if not has_listened { tasks.quit(1) }
}

// Gives a new zone its first serial. Fails if that was given too late, but would still matter.
fn begin_zone(first_serial: Serial?) {
  zone = database.state().zone

  // Only a new zone needs this write, so a server with a full disk can still start and send pages.
  if not zone.has_begun {
    database.change(rules.no_caller(), (state, _) => state.zone.begin_at(first_serial else 0))
  } else if not zone.is_published() and first_serial is some(given) and given != zone.serial() {
    fail cli.invalid(
      "zone-catch-up",
      "--first-serial is {given}, but this folder began at serial {zone.serial()}. Use a new folder",
    )
  }
}

fn main() {
  system.private_file_modes()  // so that this machine's other users can't read the zone
  options = cli.read<Options>("zone-catch-up")
  credentials = access.read_credentials()
  settings = Settings {
    page_size: options.page_size,
    retention: Retention { serials: options.keep_serials, bytes: options.keep_bytes },
    hold_bytes: options.hold_bytes,
    transfer_time: options.transfer_time,
    draft_time: options.draft_time,
    connections_per_caller: options.connections_per_caller,
  }

  data: Path = options.data?.path() else "data"
  with saved_state.Store = database.open_in(data) {
    begin_zone(options.first_serial)
    database.upkeep().run(() => run_listener(options.listen, credentials, settings))
  }
}
