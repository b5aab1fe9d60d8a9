// Why a request was refused. Nothing has changed when one is.
import ./serials { Serial }

pub type Rejection =
  | syntax  // A line can't be understood.
  | denied  // The token is wrong, or the caller's role doesn't allow the request.
  | busy  // The server can't take the caller now.
  | stale(now: Serial)  // An update or a release was written for another serial.
  | behind  // The serial that it chose isn't ahead of the zone's.
  | exists(line: Int)  // An update or a part adds a record that's already there.
  | missing(line: Int)  // An update removes a record that isn't there.
  | crowded(line: Int)  // An update or a part gives a name too many records.
  | large  // An update or a part touches more than one change may write.
  | unsaved  // There isn't the memory or the disk for a change.
  | unready  // No update or release has been published yet, so there's no zone to copy.
  | gone  // The caller has no open transfer with that id, or there's no such draft.
  | offset(total: Int)  // A part doesn't follow the records that the draft has.
  | mismatch  // A release's checksum isn't that of the draft's records.
  | cursor  // A page can't begin after that name, since it has no place in the difference.

pub fn Rejection.reply(self) -> Text {
  match self {
    :syntax => "ERR syntax\n"
    :denied => "ERR denied\n"
    :busy => "ERR busy\n"
    :stale(now) => "ERR stale {now}\n"
    :behind => "ERR behind\n"
    :exists(line) => "ERR exists {line}\n"
    :missing(line) => "ERR missing {line}\n"
    :crowded(line) => "ERR crowded {line}\n"
    :large => "ERR large\n"
    :unsaved => "ERR unsaved\n"
    :unready => "ERR unready\n"
    :gone => "ERR gone\n"
    :offset(total) => "ERR offset {total}\n"
    :mismatch => "ERR mismatch\n"
    :cursor => "ERR cursor\n"
  }
}

// After these, the caller isn't signed in, or there's no telling where its next request begins.
pub fn Rejection.ends_connection(self) -> Bool { self is :syntax | :denied | :busy }
