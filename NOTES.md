# Notes

## Open questions
- **How much history is retained?** SPEC.md trims "history that no open transfer needs". Taken
  literally, that would leave nothing to make a difference from. So the server also keeps a window
  of recent serials, whose size the operator sets.
- **Is a serial enough to name a copy?** Not if the copy is 2^32 updates old, is damaged, or is
  from before the registry was restored from a backup. A caller may add its copy's checksum, and
  gets a full copy if that's wrong. Without one, it only finds out from the checksum of the result.
  Should the checksum be required?
- **Who may call?** SPEC.md doesn't say. A registry's zone is seldom public and an open transfer
  holds history, so publishers and secondaries both sign in with tokens.
- **Is this DNS?** SPEC.md asks for checked, resumable pages, which AXFR and IXFR don't have. So the
  protocol is the server's own, and BIND or NSD can't call it directly.

## Rules that must always hold
1. If I apply a transfer to my copy, I have exactly the zone at the serial that it states, even
   when serials wrap around, and whatever is published meanwhile.
2. I'm never sent a record that came and went while I was away, nor any other line that I don't need.
3. I get the smaller of the difference and the full copy, and the full copy if I'm older than the
   retained history.
4. A name's records are never split between pages, and I can tell if a page was damaged.
5. While my transfer is open I can resume it, even after a restart. Its history is never trimmed.
6. An update is published whole or not at all, and one that was confirmed is never lost.
7. Only a publisher can change the zone, and only a secondary can read its records.
