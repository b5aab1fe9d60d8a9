# Registry Zone Catch-Up

This is a TCP server that keeps a domain registry's name servers up to date.

A registry publishes a *zone*, which is the list of its names and their records. Each change gives
the zone a new *serial* number. The name servers that keep copies of it are called *secondaries*. A
secondary calls with the serial of its copy, and gets either the net difference or a full copy,
whichever is smaller. That *transfer* comes in checked pages, and can be resumed if it's cut off.

The registry signs in as a *publisher*. It can send a few edits as an *update*, or send a whole zone
as a *draft* and then *release* it. The server saves the zone, its history, the open transfers and
any draft on disk.

## Running it
Build the server, and start it with a token for each caller and a folder for its data. It's ready
when it prints `listening on 127.0.0.1:5353`.

```bash
stet build
PUBLISHERS=registry:change-me-publisher SECONDARIES=ns1:change-me-secondary \
  tmp/main --listen 127.0.0.1:5353 --data "$(mktemp -d)"
```

Callers connect over plain TCP, and send lines of text. The protocol is the server's own and not
DNS, so BIND or NSD can't call it directly, but bash can. In a second terminal that runs bash,
define this function. It connects, sends its input, and prints as many lines of reply as you ask
for.

```bash
call() { { cat >&3; head -n "$1" <&3; } 3<>/dev/tcp/127.0.0.1/5353; }
```

The registry signs in and publishes three updates. Each gives the serial that it follows and its
number of lines, and the reply has the new serial.

```bash
call 4 <<END
AUTH publisher change-me-publisher
UPDATE 0 3
+ bank.example 3600 NS ns1.host.net
+ bank.example 3600 NS ns2.host.net
+ shop.example 3600 NS ns1.host.net
UPDATE 1 2
+ typo.example 3600 NS ns1.host.net
- shop.example 3600 NS ns1.host.net
UPDATE 2 2
- typo.example 3600 NS ns1.host.net
+ shop.example 3600 NS ns9.host.net
END
```
```text
OK
OK 1
OK 2
OK 3
```

A secondary that copied the zone at serial 1 opens a transfer, with that serial and its copy's
*checksum*. One that has no copy yet would send just `OPEN`.

```bash
offer=$(call 2 <<END
AUTH secondary change-me-secondary
OPEN 1 a839c7bddda099e5
END
)
echo "$offer"
```
```text
OK
DIFF 066460e4062d40e14f45964c37fb8155 3 78d1de23c0a4b015 72
```

It's offered a difference, which leads to serial 3 with that checksum, and takes 72 bytes. The long
word is the transfer's id, and yours will differ, as will the digest after `CHECK` below. The
secondary fetches the only page, closes the transfer, and asks again with its new serial.

```bash
id=$(echo "$offer" | awk '/^DIFF/ { print $2 }')
call 7 <<END
AUTH secondary change-me-secondary
PAGE $id .
CLOSE $id
OPEN 3 78d1de23c0a4b015
END
```
```text
OK
PAGE 066460e4062d40e14f45964c37fb8155 3 . 2 last
- shop.example 3600 NS ns1.host.net
+ shop.example 3600 NS ns9.host.net
CHECK 354afa51ec3d8180008d274bdb5e7351d80d463be3804ca05ac0a3ab98896626
OK
CURRENT 3 78d1de23c0a4b015
```

It has caught up, and never heard of typo.example. Press Ctrl-C in the first terminal to stop the
server. Before you serve a real zone, read [Operating it](#operating-it). To write a caller, read
[The protocol](#the-protocol).

## What's proved, and what's only tested
The compiler proves the points in this first list for every input.

A *version* is the zone as one update or release left it. The *window* is the history within
`--keep-serials` and `--keep-bytes`. *Tidying* is the background work that ends expired transfers
and drafts, and trims history.

- **A new folder.** Until an update or a release has been published, nobody is offered a transfer,
  found `CURRENT` or sent a page. The first one ends that for good, and the points about transfers
  apply from then on.
- **Transfers.** Fetch an open transfer's pages in turn, whatever is published or trimmed meanwhile
  and whatever the page size. The last page comes, and applying them gives exactly the zone at the
  transfer's serial. No name comes twice, so its records are never split, and no line is needless
  or repeated.
- **Difference or full copy.** If your serial is in the window, and any checksum that you gave is
  right for it, you get the difference unless the full copy has fewer bytes. Otherwise, or if that
  history is trimmed while your `OPEN` waits, you get the full copy. The stated size is what the
  record lines take. You're only found `CURRENT` if you have the newest serial and gave no wrong
  checksum.
- **The empty zone's serial** is an exception to that choice. Nobody was sent that zone, so without
  a checksum its serial always gets the full copy.
- **A serial that comes round again** is the other exception. If you give a checksum,
  you're matched with the latest version that has both. If you don't, you get the full copy when the
  versions with that serial differ in their checksums, or when it's on the server's list of trimmed
  serials. So however old your copy is, it's never taken for a version with another checksum. It's
  proved that trimming puts each trimmed serial on that list, and no skipped one.
- **Updates.** A new version is the one before it with just the update's edits made. It has the
  serial that was chosen, or else the next, and is one version however far that jumps. An update is
  refused exactly when it's stale or behind, adds what's there, removes what isn't or crowds a name,
  and then nothing changes. That leaves out `large`, `unsaved` and `unconfirmed`.
- **Drafts.** A new draft is empty. A part is only taken with the draft's id and at its offset. It
  adds just its own records, or if it's refused, nothing. An open draft's records don't change
  unless its total does, and tidying only ends a draft whose time is up.
- **Releases.** A release is checked for `stale`, `behind`, `gone` and `mismatch`, in that order,
  and one that's refused by them changes nothing. While it's under way, or being undone after a
  failure, the zone's serial, records, size and checksum read as they did. Its last step adds one
  version, which has exactly the draft's records, and ends the draft. That this version gets the
  serial that you chose is proved for the first step and the last, but only tested between them.
- **History.** A version's serial, records, size and checksum never change while it's held. An open
  transfer keeps its history, and what it sends never changes. Tidying ends just the transfers that
  have passed their time or `--hold-bytes`, and never trims the window.
- **Access.** Only a caller signed in as a publisher can publish, or begin, fill or drop a draft,
  and only one signed in as a secondary can get pages. A page or its refusal depends on no other
  secondary's transfers, and opening or closing a transfer ends none of theirs.

**The proofs suppose that your copy is one that this folder published.** If it came from another
system, from a folder that was lost, or from after the backup that was restored, its serial may mean
other records here. Without your checksum, you may then get a wrong difference or `CURRENT`, so
always send it with `OPEN`. [Older builds](#older-builds) has the exceptions for their folders.

**Where the proofs stop.** They begin at a parsed request, and end at a page's names and records.
They don't rule out a panic, or a refusal or a full copy for lack of memory. They trust the store to
give back what the server saved, and don't cover a folder that was altered by other means.

**Two rules are also checked at run time.** A change isn't saved if it would trim history that an
open transfer needs, or move the zone back. A release's last step isn't taken while a name is left
to do.

**The rest is only tested.**
- **Requests and replies.** Tests cover parsing, checking tokens at startup and at sign-in, and the
  text of replies, including digests and an error's line number. They check that each request and
  each flag reaches the proved code as it was given, and that a zone's or a draft's checksum is the
  sum that [Checksums](#checksums) describes.
- **Refusals.** Tests check that an update is `behind` before it's anything but `stale`, and which
  updates are too `large`. They check which parts are refused as `exists`, `crowded` or `large`, and
  that a good one is taken. They check that a `--first-serial` which comes too late stops the
  server.
- **Releases.** Tests check that a release, or its undoing, gets to its end. They check that
  publishers take turns, so that the draft which is published is the one which was checked.
- **Transfers.** Tests check that pages keep to `--page-size`, which transfer a ninth one closes,
  and that an update or a release itself ends nobody's transfer.
- **History.** Tests check how `--keep-bytes` and `--hold-bytes` count history, that a name which
  didn't change adds none, and that consecutive trimmed serials share a row of their list. They
  check that tidying does happen, on time and with memory full, and that it frees an ended draft.
- **Memory.** Tests check that running out of memory for an update gets a true reply, and that parts
  leave room for updates and differences. They check that an `OPEN` gets the full copy when there's
  no memory to work out its difference.
- **Connections.** Tests check that a caller keeps to `--connections-per-caller`, and that
  secondaries leave room for publishers.
- **Failures.** Tests check that the server survives crashes and bad disks.

The tests compare random histories with a plain model, simulate faults and races, and run the built
server with 100,000 names, killed during releases, and with its memory full.

## The protocol
Requests and replies are lines of words, with one space between them. A record line is `+` or `-`,
and then `name ttl TYPE data`. A word in brackets may be left out. test/support/client.py has a
whole secondary.

| Who | Request | Reply |
|-|-|-|
| anyone, first | `AUTH publisher token` or `AUTH secondary token` | `OK` |
| either | `STATUS` | `OK serial checksum size oldest-serial-held open-transfers` |
| publisher | `UPDATE current-serial count [new-serial]`, and that many record lines | `OK new-serial` |
| publisher | `BEGIN` | `OK id`, for a new, empty draft |
| publisher | `PART id offset count`, and that many record lines | `OK total`, the number of records now in the draft |
| publisher | `RELEASE id current-serial checksum [new-serial]` | `OK new-serial` |
| publisher | `DROP id` | `OK`, even if there's no such draft |
| secondary | `OPEN`, `OPEN serial` or `OPEN serial checksum` | `DIFF` or `FULL`, and then `id serial checksum size`. Or `CURRENT serial checksum` |
| secondary | `PAGE id after` | `PAGE id serial after count more` (or `last`), that many record lines, and `CHECK digest` |
| secondary | `CLOSE id` | `OK` |

- **Applying.** Start from your copy for `DIFF`, or from nothing for `FULL`. Only serve the result
  once you've applied the last page and its checksum matches. If it doesn't, send a bare `OPEN`.
  Do the same if the checksum after `CURRENT` isn't your copy's.
- **Resuming.** `after` is `.` for the first page, and then the name on the last line that you
  applied. You may ask for a page again, on any connection, until the transfer is closed, or
  passes `--transfer-time` or `--hold-bytes`.
- **`digest`** is the SHA-256 of the reply's bytes before `CHECK`, in hex.
- **`size`** is the number of bytes in all the record lines. The choice is made by it, but an `OPEN`
  gets the full copy if there isn't the memory to work out its difference.

| `ERR` | Meaning |
|-|-|
| `syntax`, `denied`, `busy` | A bad line, a wrong token or role, or no room for another connection. The connection closes |
| `stale serial` | The zone isn't at the update's or the release's serial, but at this one |
| `behind` | The serial that you chose isn't ahead of the zone's |
| `exists n`, `missing n`, `crowded n` | Record line n adds what's there, removes what isn't, or gives a name too many records |
| `large` | The update or the part is too large to save, so split it |
| `unready` | Nothing has been published in this folder yet, so keep your copy and try later |
| `gone` | You have no such transfer, or there's no such draft, so start another |
| `offset total` | The draft has this many records, so resume from there |
| `mismatch` | That isn't the checksum of the draft's records. See how names are spelled in [Checksums](#checksums) |
| `cursor` | `after` isn't a name that changed in this difference |
| `unsaved` | There isn't enough memory for it, or the disk is full or failed. Nothing changed. Splitting an update or a part may help |
| `unconfirmed` | It may have been saved. Sending the same update, part or release again can't apply it twice, unless the serial has gone all the way round meanwhile |

An update, a part or a release that gets no reply, as when the server is killed, may have been saved
too. A `PAGE` that there isn't memory for closes its connection, and can be asked for again on
another.

### Checksums
A checksum covers a whole zone. For each record, take the first 8 bytes of the SHA-256 of
`name ttl TYPE data` as a big-endian number. Add those modulo 2^64, and write 16 hex digits. If you
send yours with `OPEN` and it's wrong for that serial, you get a full copy.

**Put each name in lower case and take off its final dot first,** since that's how the server keeps
it. Leave the rest of the record as it was sent, with any capitals and final dots. Most exports have
final dots on their names, and a checksum that's taken over those gets `ERR mismatch`. For example,
a zone with just `Shop.Example. 3600 NS ns1.host.net.` has this checksum:

```bash
printf %s 'shop.example 3600 NS ns1.host.net.' | sha256sum | cut -c 1-16
```
```text
413a9408358836d8
```

### Releasing a whole zone
The registry can also send its whole export as a draft, in parts, and release that as one serial.
The server works out what changed. This goes on from the first example, so shop.example goes and
cafe.example comes. Lines marked `>` are the publisher's, once it has signed in.

    > BEGIN
    OK 066475bfc6481084cbe24ac4969115d4
    > PART 066475bfc6481084cbe24ac4969115d4 0 2
    > + cafe.example 3600 NS ns1.host.net
    > + bank.example 3600 NS ns1.host.net
    OK 2
    > PART 066475bfc6481084cbe24ac4969115d4 2 1
    > + bank.example 3600 NS ns2.host.net
    OK 3
    > RELEASE 066475bfc6481084cbe24ac4969115d4 3 d8d00de8d74caaf5
    OK 4

- **The draft.** There's one, which any publisher with its id may use. It survives lost connections
  and restarts, and ends when it's released or dropped, at the next `BEGIN`, or after
  `--draft-time`.
- **Parts** have an update's limits, but only `+` lines, in any order. `offset` is how many records
  the draft has already, and `ERR offset` says where to resume.
- **Room.** A part gets `ERR unsaved` if it would take the server's data past 60% of `STET_MEMORY`.
  That counts the zone, its history, the draft, and the part's own lines twice. So a draft always
  leaves 15% for updates and differences. A part with no lines needs no room.
- **`RELEASE`** makes the zone exactly the draft's records, and removes all others. It takes their
  checksum, which you should work out from your export, with its names respelled as above. It counts
  as one update, and is never `large`.
- **Meanwhile** secondaries are answered from the old zone, and publishers wait, except for
  `STATUS`. If the release fails or the server is killed, the draft is kept and you can send
  `RELEASE` again.

### Choosing serials
An update or a release may end with the serial that it's to have, such as the date in your SOA
record. Without one, the serial goes up by one.

    > UPDATE 4 1 2027010700
    > + shop.example 3600 NS ns1.host.net
    OK 2027010700
    > UPDATE 2027010700 0
    OK 2027010701
    > UPDATE 2027010701 0 2027010600
    ERR behind

- **It has to be ahead** of the current serial as DNS counts: by 1 to 2147483647, modulo 2^32. On a
  new folder, the current one is `--first-serial`.
- **A jump is one update,** however far it goes. A caller that gives a skipped number gets a full
  copy. Each jump that has been trimmed keeps a little memory for good, about 18 MB for a million,
  which doesn't count as history.
- **The empty zone's serial,** which is `--first-serial`, gets a full copy unless a checksum comes
  with it. So when you move to this server, you can start from the serial that your secondaries
  have.
- **If jumps bring a serial round again,** it no longer says which copy a secondary has. One that
  sends its checksum with `OPEN` is served as usual. One that doesn't gets a full copy, unless all
  of the versions with that serial are still held and have the same checksum.

## Operating it
`PUBLISHERS` and `SECONDARIES` are each a list of `name:token`, separated by commas. Give each
secondary its own name and a random token. The server exits with status 2 if a token is under 16
bytes, has a space or is in both lists. There's no TLS, so use a private network or a tunnel.

A new folder isn't served until an update or a release has been published in it. After the first
run, set `DATA_THERE=1`, and the server won't start if its folder is missing.

If nothing has been published in a folder and you give a `--first-serial` other than the one that
it began at, the server exits with status 2, and you need a new folder. Once something has been
published, the flag is ignored.

| Flag | Default | What it sets |
|-|-|-|
| `--listen` | | The address and port that callers connect to. It has to be given |
| `--data` | `data` | The folder that the zone is saved in |
| `--first-serial` | 0 | The serial of the empty zone. It's fixed at a folder's first start |
| `--page-size` | 65536 | How many bytes of records fit in a page. A larger name gets a page of its own |
| `--keep-serials` | 100000 | How many updates and releases back a difference may start, however far they jump |
| `--keep-bytes` | 67108864 | Roughly how much memory that history may take. Allow for twice this |
| `--hold-bytes` | 268435456 | How much history may be published after a transfer's serial before it's ended, counted as for `--keep-bytes` |
| `--transfer-time` | `6h` | How long a transfer may stay open, holding its history |
| `--draft-time` | `6h` | How long a draft may wait to be released, from its `BEGIN` |
| `--connections-per-caller` | 64 | How many connections each publisher or secondary may have at once |

### Connections
Two connections may be signed in for each MB of `STET_MEMORY`, or up to two thirds of the limit on
open files if that's less. Secondaries together leave eight of those for publishers, and get
`ERR busy` beyond that. Callers that are still signing in have room of their own. A busy server
limits what one public address may hold, so a publisher shouldn't share one with secondaries.

### Memory
The zone is kept in memory as well as on disk. A million names with two records each took about
250 MB. Updates are refused once three quarters of memory (`STET_MEMORY`) is in use, and the largest
update needs 200 MB free below that.

A million names with two records each took 7 to 11 seconds to send, on a machine with four cores.
Releasing them took 11 seconds with all of them changed, and 5 with none. The server's memory peaked
at 275 MB, with `STET_MEMORY=512M`. slow/million.py measures that. Allow room for the zone three
times over: as it was, as it will be, and as the draft. A release that changes most of a large zone
may add more history than `--hold-bytes`, which ends the transfers that are open.

**Choosing `--hold-bytes`.** An open transfer keeps history from being trimmed, so history can reach
`--keep-bytes` plus `--hold-bytes`, and a second's updates more, however many transfers are open.
Start with three quarters of memory, and take off the zone, the room for your largest update and
twice `--keep-bytes`. Set `--hold-bytes` to at most half of what's left. The defaults need about
1.2 GB with an empty zone. For a small zone in 128 MB, `--keep-bytes 1048576 --hold-bytes 8388608`
works. Keep `--hold-bytes` above what you publish during your slowest transfer, or that one never
finishes. If transfers have already filled the memory, restart with a lower value, which applies to
them too.

## Older builds
This only matters if an older build of the server has used your folder, or you may go back to one.
Their folders open as they are, which is only tested.

- **Going back.** Once a folder has had a draft, a build from before drafts won't open it. Once its
  serial has jumped or its history has been trimmed, nor will a build from before chosen serials.
- **A build from before chosen serials didn't list what it trimmed.** So in a folder that it
  trimmed, the 2147483648 serials before the oldest one that it left all count as used, for good.
  Without a checksum, each of those gets a full copy. That oldest serial and the 2147483647 after it
  are served as usual. It's proved that the list of trimmed serials counts as having those
  2147483648, but that a real folder of that kind is recognized is only tested.
- **That rule can come too late.** It doesn't reach a folder that was trimmed again by a build that
  had chosen serials but not the rule. If a serial whose first use wasn't listed comes round again
  there, a secondary that sends no checksum may get a wrong difference or `CURRENT`.
- **Some builds counted skipped serials as used,** once 10,000 jumps had been trimmed. Those serials
  still count as used, so without a checksum they get a full copy.
- **Some builds could open a transfer before anything was published.** Such a transfer stays open,
  but its `PAGE` gets `ERR unready` until the first update or release.
