// Publishers change the zone and the draft one at a time, since a release takes several changes and
// nothing of theirs may come between them.
import server/slots
import ./rejection { Rejection }
import ./releases

// Runs a publisher's request once those before it have ended, and any release that failed or was
// killed has been undone.
pub fn in_turn<R, E>(request: fn() -> R fails E) -> R {
  slots.run_when_free("publishers", () => 1, forever, () => {
    releases.undo_failed()
    request()
  }) else fail Rejection.busy
}
