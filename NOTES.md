# Notes

## Rules that must always hold
1. If my copy came from this folder, a transfer gives me exactly the zone at the serial that it
   states, even when serials wrap around, and whatever is published meanwhile.
2. I'm never sent a record that came and went while I was away, nor any other line that I don't
   need, even across a release.
3. I get the smaller of the difference and the full copy, and the full copy if I'm older than the
   retained history, or the server hasn't the memory to work out my difference.
4. A name's records are never split between pages, and I can tell if a page was damaged.
5. My transfer ends only when I close it, open a ninth while it's my oldest, or pass its time or
   `--hold-bytes`. Until then I can resume it, even after a restart, and its history is never
   trimmed.
6. An update or a release is published whole or not at all, even if the server is killed or runs
   out of memory midway. No secondary ever sees part of one, and a confirmed one is never lost.
7. Only a publisher can change the zone, and only a secondary can read its records, though
   `ERR exists` and `ERR missing` tell a publisher whether one is there.
8. I'm never sent a zone, or told that I'm current, before the registry has published one. This
   comes before rule 5, for a transfer that an older build opened.
9. After a release, the zone is exactly the records that I sent.
10. What I publish has exactly the serial that I chose, even after a restart.
11. A jump counts for no more than any other update, in `--keep-serials`, `--keep-bytes` and
    `--hold-bytes` alike.
12. No part, and no secondary's connection, takes the room that I need to publish. A flood of
    connections can, as "Connections" says below.

## Other rules

### Names and records
- A name has letters, digits, `-`, `_` and `*`, within DNS's lengths. Names aren't checked against
  an origin.
- Records are compared byte for byte, so a new TTL is a removal and an addition. A TTL has no
  leading zeros, a type is in upper case, and data is printable ASCII that isn't interpreted. The
  server makes no SOA record.
- A line has at most 4,096 bytes, a record 2,048 bytes after its name, and a name 256 records.

### Publishing
- An update's lines apply in order. It gets a new serial even if it's empty or its lines cancel out,
  and then a new folder is served, even if that was only part of a first load.
- An update or a part has at most 10,000 lines. It's `large` if the names that it touches, in the
  zone or in the draft, hold over about 64 MiB, before and after together, counting 32 bytes more
  for each record.
- A part's checks go in the order `gone`, `offset`, `large`, and then line by line.
- An update or a part whose lines there isn't memory for is still `stale`, `behind`, `gone` or at
  the wrong `offset` before it's `unsaved`, but its lines may not have been checked. Its connection
  goes on.
- If memory runs out once the saving has begun, an update, a part or an `OPEN` gets
  `ERR unconfirmed`. That can happen to a part that's within its 60%, as it did to one of 5 MB in
  128M.
- A zone that fills the memory may refuse even a removal, but a draft can still be ended.
- Secondaries and `STATUS` see nothing of a draft.
- After a release that failed or was killed, publishers' requests other than `STATUS` wait until its
  work has been undone. An update or a release is `unsaved` if it can't be.

### Transfers and history
- A full copy is in the byte order of its names. A difference is in the order that they first
  changed, and a name's removals come before its additions. A transfer with nothing to send has one
  empty page.
- An `OPEN` that needs a transfer needs a disk that it can write. It's only `unsaved` for lack of
  memory if a bare one would be.
- `STATUS` counts every secondary's transfers. Closing a transfer that isn't open does nothing.
- `--keep-bytes` may drop even the previous serial, and history that's held only for an open
  transfer isn't offered to new ones.
- The time of a transfer or a draft runs from its `OPEN` or `BEGIN`, by the machine's clock. It's
  fixed then, whatever is fetched or sent, and whatever the clock or the flags do later. A release
  that has passed its checks is finished even if its draft's time runs out.
- Expiry and trimming happen about once a second.

### Connections
- Connections are counted by role and name, so machines that share a name share its limit. One that
  was lost counts until it times out.
- A secondary's connection that there's no room for is closed straight after its `ERR busy`, even if
  it's still sending.
- Publishers together can fill the server. So can a flood of connections that haven't signed in, or
  that got `ERR syntax` or `ERR denied`. One that got either and goes on sending keeps its place for
  about eight seconds, even if it had signed in. In 128M, 145 of those a second, from a stranger or
  from one secondary, got the publisher `ERR busy`.
- A caller may be silent for 10 seconds before it signs in, and for five minutes after. A request
  has two minutes to arrive.
- A request's lines may end in a carriage return and a line feed. A reply's lines end in a line
  feed alone.
- Guesses at a token are only slowed if they're under 16 bytes and come from a public address.
- A list of tokens may also be a JSON object from each token to its name, under the same checks.
