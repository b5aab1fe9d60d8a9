# Reviews

## 2027-01-07, at a92a56f
**No bug found.** All of this was tried on the built server:
- 120 random runs of 500 steps against a separate model, with updates, releases, jumps, laps, trims,
  restarts, names that begin one another, and pages of 1 byte and up
- requests cut off midway, CRLF, odd serials, extreme flags, and hanging up during a release
- 24 kills and SIGTERMs during releases that jump, each with a transfer open
- a log that was cut short, damaged or removed, a folder replaced in use or reached by a link, two
  servers on one folder, and writes that fail during a release
- a folder that the previous build left midway through a release
- successive releases of a million names, names with 256 records, and 20 secondaries at once
- full memory, 600 strangers' connections, and a secondary that never reads its pages

### For the owner to decide
README.md or NOTES.md allows each of these, but each could hurt. The worst comes first.

1. **A secondary that sends no checksum can be told that a wrong copy is right.** It only finds out
   if it compares the checksum in the reply with its own. Should `OPEN serial` need a checksum?
   - *Moving to this server.* Start with `--first-serial 2027010700`, the serial that the
     secondaries have from your old system, and publish the zone as 2027010800. `OPEN 2027010700`
     gets a `DIFF` from the empty zone, so a secondary keeps every record that has since gone.
     `FULL` would be the same size, and right.
   - *Losing the folder.* Publish other records in a new folder under the same date, 2027010700.
     `OPEN 2027010700` gets `CURRENT`. Dates make such a repeat likely.
   - *Going round after an upgrade.* With the previous build and `--keep-serials 1`, publish bank
     and shop as 1, remove shop, and send two empty updates. Once that's trimmed, start this build
     and jump to 2147483651, 4294967295 and 1. `OPEN 1` gets `CURRENT 1`. Add cafe, and it gets a
     `DIFF` of just `+ cafe`, so the secondary keeps shop, against rule 1.
2. **A draft that fills the memory stops updates, and can stop secondaries too.** With
   `STET_MEMORY=256M`, send 16 updates of 10,000 lines like `+ n1.example 3600 NS ns1.host.net`, and
   then parts of 400-byte records until one is `unsaved`. `OPEN 10`, which was a `DIFF` of 2.3 MB,
   now gets `ERR unsaved` each time, even after a restart, and so did a one-line update. That lasts
   until the draft ends, which may be six hours. A bare `OPEN` still gets the whole zone, but nothing
   tells a secondary to try that. With 512M, only the update was refused. Should a draft have a
   limit, and should such an `OPEN` get the full copy?
3. **A few secondaries can lock the registry out.** With `STET_MEMORY=128M`, four secondaries with
   64 idle connections each take all 256, and the publisher's `AUTH` gets `ERR busy`. Should some
   be kept for publishers?
4. **A secondary that sends no checksum may fetch the whole zone at every call.** Publish
   2027010700, mistype the next as 2072010700, and go back by way of 4219494347 to 2027010700.
   `OPEN 2027010700` gets `FULL` until the next update, though it's the newest serial. With
   `--keep-serials 5`, after 10,100 jumps of 60 from 1800000000 and one lap, so did 1800603030 and
   1800603031, which had never been used. This is the open question in NOTES.md.
5. **`--first-serial` is fixed at the first start, and not at the first update.** Start once without
   it, publish nothing, and start again with `--first-serial 3000000000`. It's ignored without a
   word, and `UPDATE 3000000000 0` gets `ERR stale 0`. Elsewhere README.md calls such a folder new.

## 2027-01-07, at f305372
**No bug found.** This looked where the review above didn't, all on the built server:
- two publishers and four secondaries at once for ten minutes in all, with each copy compared to what
  was published, across kills, SIGTERMs, `STET_TAKE_OVER`, log rewrites and copies of the live folder
- going back to the builds from before drafts and before chosen serials, and then forward again
- the timeouts in real time, with callers that pause, trickle, pipeline or close only their own half
- 64 `OPEN`s from one secondary, 250 secondaries at once, and 30 of the largest updates or parts at
  once in 128M and 256M
- 120,000 changes to one name, 25,000 laps of the serial, and releases of names with 256 records
- README.md's settings for 128 MB, through 3,000 updates, 41 releases and 154 abandoned transfers
- odd token lists, odd `--data` paths, a folder that has other files, and zone-file spellings

Not tried: a clock that's moved, or a disk that's really full. A limit on file size stood in for that.

### For the owner to decide
README.md or NOTES.md allows each of these, but each could hurt. The worst comes first.

1. **A checksum worked out from an ordinary export is refused.** Send a part with
   `+ Shop.Example. 3600 NS ns1.host.net.`, and release it with that line's checksum,
   `9fe7868cd2b6b0b5`. It gets `ERR mismatch`, as if a part were lost. The checksum has to be taken
   with the name in lower case and without its final dot. README.md says to work it out from your
   export, and no page says to respell the names first. Should README.md?
2. **While nothing can be written, no secondary can start to catch up.** With the running server's
   limit on file size set to 1,000 bytes, a bare `OPEN` and one from the serial before got
   `ERR unsaved`, and so did `CLOSE`. An open transfer could still be fetched, and `OPEN` worked again
   once the limit was lifted. Should a transfer be offered that wouldn't survive a restart?
3. **A secondary that's one serial behind can get five times the bytes that it needs.** With no
   flags, release a million names with two `NS` records each, and then the same with a third for
   half of them. `OPEN 1` with the right checksum gets `FULL` with 114 MB, where the difference is
   23 MB. That one release passes `--keep-bytes`, which counts all of a changed name's old records.
   With a third record for 420,000 names, it got `DIFF`. Should the serial before the newest always
   be retained?
4. **A zone that fills the memory may refuse even one removal.** With `STET_MEMORY=128M`,
   `--keep-bytes 1048576` and `--hold-bytes 8388608`, publish names with 256 records of 2,048 bytes,
   one to an update, until the 182nd is `unsaved`. An update that removes one record then gets
   `ERR unsaved` each time, even after a restart. With one or two records to a name, removals of 32
   lines usually got through, and those of 10,000 never did. Should removals be given more room?
