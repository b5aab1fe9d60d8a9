# Notes

## Rules that must always hold
1. If my copy came from this folder, a transfer gives me exactly the zone at the serial that it
   states, even when serials wrap around, and whatever is published meanwhile.
2. I'm never sent a record that came and went while I was away, nor any other line that I don't need.
3. I get the smaller of the difference and the full copy, and the full copy if I'm older than the
   retained history, or the server hasn't the memory to work out my difference.
4. A name's records are never split between pages, and I can tell if a page was damaged.
5. My transfer ends only when I close it, open a ninth, or pass its time or `--hold-bytes`. Until
   then I can resume it, even after a restart, and its history is never trimmed.
6. An update or a release is published whole or not at all, even if the server is killed or runs
   out of memory midway. No secondary ever sees part of one, and a confirmed one is never lost.
7. Only a publisher can change the zone, and only a secondary can read its records.
8. I'm never sent a zone, or told that I'm current, before the registry has published one.
9. After a release, the zone is exactly the records that I sent, and a difference across it has only
   lines that really changed.
10. What I publish has exactly the serial that I chose, even after a restart.
11. A jump uses up no more of the retained history than any other update.
12. No part, and no secondary's connection, takes the room that I need to publish.

## Other rules
- Each update gets a new serial, even if it's empty or its lines cancel out. Its lines apply in
  order. The serial goes up by one, unless the publisher chooses one that's ahead by 1 to
  2147483647, modulo 2^32. Any other is `behind`, which is checked straight after `stale`.
- However far it jumps, an update counts as one for `--keep-serials`, and adds the same bytes for
  `--keep-bytes` and `--hold-bytes`.
- A folder is served from its first update on, even if that's empty or only part of a first load,
  and even if the zone is emptied later. A refused update doesn't count.
- An earlier release could open a transfer on a folder with no update. There rule 8 comes before
  rule 5: the transfer stays open, but its `PAGE` gets `ERR unready` until the first update.
- An update has at most 10,000 lines, a line 4,096 bytes, a record 2,048 bytes after its name, and a
  name 256 records. An update is `large` if the names that it touches hold over about 64 MiB, before
  and after together, counting 32 bytes more for each record.
- An update that there isn't memory for gets `ERR unsaved`, and its connection goes on. Its lines
  may not have been checked against the zone, but it's still `stale` or `behind`. An `OPEN` only
  gets that reply if a bare one would. If memory runs out once the saving has begun, the reply to
  either is `ERR unconfirmed`.
- An `OPEN` that needs a transfer needs a disk that it can write, and a zone that fills the memory
  may refuse even a removal.
- A release counts as one update in every rule, but is never `large`. Only the names whose records
  it changes add history. Secondaries are answered from the old zone while it's under way.
- There's one draft, which any publisher with its id may use. It survives restarts, and secondaries
  and `STATUS` see nothing of it. Ending it works even when memory is full.
- A draft's time runs from its `BEGIN`, and is fixed then, as a transfer's is. A release that has
  passed its checks is finished even if that time runs out meanwhile.
- A part has an update's limits, so it's `large` by the same measure, taken on the draft's records.
  Its checks go in the order `gone`, `offset`, `large`, and then line by line. One whose lines there
  isn't memory for is still `gone`, or at the wrong `offset`, before it's `unsaved`.
- Publishers' requests other than `STATUS` take turns. After a release that failed or was killed,
  they wait until its work has been undone, and an update or a release is `unsaved` if it can't be.
- A name has letters, digits, `-`, `_` and `*`, within DNS's lengths. Its case and a final dot are
  ignored. Names aren't checked against an origin.
- Records are compared byte for byte, so a new TTL is a removal and an addition. A TTL has no
  leading zeros, a type is in upper case, and data is printable ASCII that isn't interpreted. The
  server makes no SOA record.
- If the difference and the full copy are the same size, the difference is sent.
- A serial that was skipped, or is from the future, gets a full copy. A caller's checksum is
  optional, and without it a copy that was never published only shows in the checksum of the result.
- The empty zone's serial needs a checksum even once it has come round again.
- If a serial has been used more than once, the caller's checksum says which version it has. Without
  one it gets a full copy, unless all of those versions are still held and have the same checksum.
- For that, the serials of trimmed versions are remembered for good. A skipped number never counts
  as used, except by README.md's rule for a folder trimmed before chosen serials, or if an earlier
  build counted it after 10,000 jumps.
- A full copy is in the byte order of its names. A difference is in the order that they first
  changed, and a name's removals come before its additions. A transfer with nothing to send has one
  empty page.
- Besides what open transfers need, a window of recent history is kept, whose size the operator sets.
  `--keep-bytes` may drop even the previous serial.
- History that's held only for an open transfer isn't offered to new ones.
- A transfer's time runs from when it was opened, by the machine's clock, and fetching pages doesn't
  extend it. It's fixed then, whatever the clock or `--transfer-time` does later. Expiry and
  trimming happen about once a second.
- A secondary has at most eight open transfers, and a ninth closes its oldest. It can't see
  another's, though `STATUS` counts everyone's. Closing a transfer that isn't open does nothing.
- A publisher may learn from `ERR exists` and `ERR missing` whether a record is there.
- The protocol is the server's own and not DNS, so BIND or NSD can't call it directly.
- Connections are counted by role and name, so machines that share a name share its limit. One that
  was lost counts until it times out. Publishers together can still fill the server, and so can a
  flood of callers that haven't signed in.
- A secondary's connection that there's no room for is closed straight after its `ERR busy`, even if
  it's still sending.
- Guesses at a token are only slowed if they're under 16 bytes and come from a public address.
- A list of tokens may also be a JSON object from each token to its name, under the same checks.
- A caller may be silent for 10 seconds before it signs in, and for five minutes after. A request
  has two minutes to arrive.
