# Registry Zone Catch-Up

A TCP server that brings a registry's secondary name servers up to date. A secondary calls with the
serial of its copy, and gets either the net difference or the whole zone, whichever is smaller, in
checked pages that it can resume. The zone, its history and the open transfers are saved on disk.

    stet build
    PUBLISHERS=registry:change-me-publisher SECONDARIES=ns1:change-me-secondary \
      tmp/main --listen 127.0.0.1:5353

Each variable is a list of `name:token`, separated by commas. Give each secondary its own name and a
random token. The server exits with status 2 if a token is under 16 bytes, has a space or is in both
lists. There's no TLS, so use a private network or a tunnel.

A new folder isn't served until an update has been published in it. After the first run, set
`DATA_THERE=1`, and the server won't start if its folder is missing.

| Flag | Default | What it sets |
|-|-|-|
| `--data` | `data` | The folder that the zone is saved in |
| `--first-serial` | 0 | The serial of the empty zone, if the folder is new |
| `--page-size` | 65536 | How many bytes of records fit in a page. A larger name gets a page of its own |
| `--keep-serials` | 100000 | How many serials back a difference may start |
| `--keep-bytes` | 67108864 | Roughly how much memory that history may take. Allow for twice this |
| `--hold-bytes` | 268435456 | How much history may be published after a transfer's serial before it's ended, counted as for `--keep-bytes` |
| `--transfer-time` | `6h` | How long a transfer may stay open, holding its history |
| `--connections-per-caller` | 64 | How many connections each publisher or secondary may have at once |

The zone is kept in memory too. A million names with two records each took about 250 MB.
Updates are refused once three quarters of memory (`STET_MEMORY`) is in use, and the largest update
needs 200 MB free below that.

**Choosing `--hold-bytes`.** An open transfer keeps history from being trimmed, so history can reach
`--keep-bytes` plus `--hold-bytes`, and a second's updates more, however many transfers are open.
Start with three quarters of memory, and take off the zone, the room for your largest update and
twice `--keep-bytes`. Set `--hold-bytes` to at most half of what's left. The defaults need about
1.2 GB with an empty zone. For a small zone in 128 MB, `--keep-bytes 1048576 --hold-bytes 8388608`
works. Keep it above what you publish during your slowest transfer, or that one never finishes.
If transfers have already filled the memory, restart with a lower value, which applies to them too.

## An example
Lines marked `>` are the caller's. The registry publishes three updates:

    > AUTH publisher change-me-publisher
    OK
    > UPDATE 0 3
    > + bank.example 3600 NS ns1.host.net
    > + bank.example 3600 NS ns2.host.net
    > + shop.example 3600 NS ns1.host.net
    OK 1
    > UPDATE 1 2
    > + typo.example 3600 NS ns1.host.net
    > - shop.example 3600 NS ns1.host.net
    OK 2
    > UPDATE 2 2
    > - typo.example 3600 NS ns1.host.net
    > + shop.example 3600 NS ns9.host.net
    OK 3

A secondary that has serial 1 never hears of typo.example. Your id and digest will differ.

    > AUTH secondary change-me-secondary
    OK
    > OPEN 1
    DIFF 066460e4062d40e14f45964c37fb8155 3 78d1de23c0a4b015 72
    > PAGE 066460e4062d40e14f45964c37fb8155 .
    PAGE 066460e4062d40e14f45964c37fb8155 3 . 2 last
    - shop.example 3600 NS ns1.host.net
    + shop.example 3600 NS ns9.host.net
    CHECK 354afa51ec3d8180008d274bdb5e7351d80d463be3804ca05ac0a3ab98896626
    > CLOSE 066460e4062d40e14f45964c37fb8155
    OK
    > OPEN 3
    CURRENT 3 78d1de23c0a4b015

## The protocol
Requests and replies are lines of words, with one space between them. A record line is `+` or `-`,
and then `name ttl TYPE data`. test/registry.py has a whole secondary.

| Who | Request | Reply |
|-|-|-|
| anyone, first | `AUTH publisher token` or `AUTH secondary token` | `OK` |
| either | `STATUS` | `OK serial checksum size oldest-serial-held open-transfers` |
| publisher | `UPDATE current-serial count`, and that many record lines | `OK new-serial` |
| secondary | `OPEN`, `OPEN serial` or `OPEN serial checksum` | `DIFF` or `FULL`, and then `id serial checksum size`. Or `CURRENT serial checksum` |
| secondary | `PAGE id after` | `PAGE id serial after count more` (or `last`), that many record lines, and `CHECK digest` |
| secondary | `CLOSE id` | `OK` |

- **Applying.** Start from your copy for `DIFF`, or from nothing for `FULL`. Only serve the result
  once you've applied the last page and its checksum matches. If it doesn't, send a bare `OPEN`.
  Do the same if the checksum after `CURRENT` isn't your copy's.
- **Resuming.** `after` is `.` for the first page, and then the name on the last line that you
  applied. You may ask for a page again, on any connection, until the transfer is closed, or
  passes `--transfer-time` or `--hold-bytes`.
- **`digest`** is the SHA-256 of the reply's bytes before `CHECK`, in hex.
- **`checksum`** covers a whole zone. For each record, take the first 8 bytes of the SHA-256 of
  `name ttl TYPE data` as a big-endian number. Add those modulo 2^64, and write 16 hex digits. If
  you send yours with `OPEN` and it's wrong for that serial, you get a full copy.
- **`size`** is the number of bytes in all the record lines. The choice is made by it.

| `ERR` | Meaning |
|-|-|
| `syntax`, `denied`, `busy` | A bad line, a wrong token or role, or no room for another connection. The connection closes |
| `stale serial` | The zone isn't at the update's serial, but at this one |
| `exists n`, `missing n`, `crowded n` | Record line n adds what's there, removes what isn't, or gives a name too many records |
| `large` | The update is too large to save, so split it |
| `unready` | No update has been published in this folder yet, so keep your copy and try later |
| `gone` | You have no such transfer, so open another |
| `cursor` | `after` isn't a name that changed in this difference |
| `unsaved` | There isn't enough memory for it, or the disk is full or failed. Nothing changed. Splitting an update may help |
| `unconfirmed` | It may have been saved. Sending the same update again can't apply it twice |

An update that gets no reply, as when the server is killed, may have been saved too. A `PAGE` that
there isn't memory for closes its connection, and can be asked for again on another.

## What's proved
- **A new folder.** Until an update has been published, nobody is offered a transfer, found `CURRENT`
  or sent a page. Any update that succeeds ends that, and no later change brings it back. The next
  two points apply from then on.
- **Transfers.** Fetch a transfer's pages in turn, with any updates and trims between them and any
  page sizes. The last page comes, and applying them gives exactly the zone at the transfer's
  serial. No name comes twice, so its records are never split, and no line is needless or repeated.
- **The choice.** If your serial is in the retained window, and any checksum that you gave is the one
  saved for it, the plan is the difference unless the full copy has fewer bytes. Otherwise it's the
  full copy. The stated size is what the record lines take. A serial is matched with the latest
  version that has it, wherever serials wrap. If the history is trimmed before the transfer is
  saved, it becomes a full copy. You're only found `CURRENT` if you have the newest serial and gave
  no wrong checksum.
- **Updates.** A new version is the one before it with just the update's edits made. Apart from its
  size or trouble saving it, an update is refused exactly when it's stale, adds what's there, removes
  what isn't or crowds a name, and then nothing changes.
- **History.** No change that the server saves alters the records, size or checksum of a version
  that's still held, trims what an open transfer needs, or alters that transfer's plan. Tidying ends
  just the transfers that have passed their time or `--hold-bytes`, and never trims the retained
  window.
- **Access.** Publishing is only reached with a publisher's role, and pages with a secondary's. A
  page or its refusal depends on no other secondary's transfers, and opening or closing a transfer
  ends none of theirs.

**Where the proofs stop.** They begin at a parsed request, and end at a page's names and records.
They don't rule out a panic. They trust the store's tables, and that each snapshot is a state which
the server's own changes led to. Nothing checks a folder that was altered by other means.

**Also checked at run time:** a change isn't saved if it would trim history that an open transfer
needs, or move the zone back.

**Only tested:**
- parsing, and checking tokens at startup and at sign-in
- that src/inbox.stet and src/commands.stet pass each request on as it came
- the text of replies, including digests and an error's line number
- that a checksum is the sum described above, and how `--keep-bytes` and `--hold-bytes` count history
- which updates are too `large`, and that running out of memory for one gets a true reply
- that a caller keeps to `--connections-per-caller`
- that pages keep to `--page-size`, and which transfer a ninth one closes
- that tidying does happen, on time and with memory full, and that an update itself ends nobody's
  transfer
- surviving crashes and bad disks

The tests compare random histories with a plain model, simulate faults and races, and run the built
server with 100,000 names, and with its memory full.
