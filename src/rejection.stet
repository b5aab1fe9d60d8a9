// Why a request was refused. Nothing has changed when one is.
import ./serials { Serial }

pub type Rejection =
  | syntax              // A line can't be understood.
  | stale(now: Serial)  // An update was written for another serial.
  | exists(line: Int)   // An update adds a record that's already there.
  | missing(line: Int)  // An update removes a record that isn't there.
  | crowded(line: Int)  // An update gives a name too many records.

pub fn Rejection.reply(self) -> Text {
  match self {
    :syntax => "ERR syntax\n"
    :stale(now) => "ERR stale {now}\n"
    :exists(line) => "ERR exists {line}\n"
    :missing(line) => "ERR missing {line}\n"
    :crowded(line) => "ERR crowded {line}\n"
  }
}
