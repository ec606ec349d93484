# Reviews

## 2027-01-07, at 950c027 (after `limit`)
No bug was found.

### What was tried
- 40,000 generated tables, loaded from files and compared with a separate model in exact fractions. They had every mix of options, widths from 1 to 64, extreme scales and offsets, frames that are both source and target, mistyped rows, mixed line endings and broken UTF-8 in comments. The refusals agreed on the lines, fields and options at fault. The other tables agreed through 1.6 million calls of `route`, `advance_to`, `remember`, `latest`, `statuses` and `translate`, with values at the edges of `valid` and `limit`, tied deadlines, and times that went back or up to 2^63 - 1.
- Routes built in code with limits at, inside and outside the type's ends, with and without a code, and a copied gateway.
- A table reached through a link, a pipe or a FIFO, one in Latin-1 or UTF-16, an empty one, the same one twice, a folder, a missing file, and the demo's table cut at each byte of its last row.
- A million rows with options, 500,000 faulty rows, 20 MB of random bytes, a 20 MB number, and one frame with 256 targets that all go stale together. None took much over a second.
- README.md's example, in a new program that added the package as it says.

### For the owner to decide
None of these breaks the spec or a ticket, but each could hurt a user. The first two use this table, and a payload is given by its first bytes:

    cruise  body:1  0  u8  ->  drive:2  0   u16  100  0  limit=3000..18000
    other   body:3  0  u8  ->  drive:2  16  u8   1    0

1. **A field with limits can be sent outside them before its source arrives.** Routing body:3 `07` first returns drive:2 `00 00 07`, a cruise speed of 0. If drive:2 `ff ff` has arrived from its own sender, it returns `ff ff 07`, which is 65535. The ticket asks for this, and `na` avoids it. Should a row with limits need a code, or start within them?
2. **`remember` can replace a limited reading, and the row still says `good`.** Route body:1 `78`, remember drive:2 `ff ff`, and route body:3 `07`. That returns drive:2 `ff ff 07`, and the statuses are good and good. So a host that sets its spare bits again while it runs sends 65535 until body:1 next arrives. Should `remember` leave filled fields alone, as an arriving frame does?
3. **A file that's cut short can lose its limits and still load.** Cut just after its last offset, demo/routes.txt sends 255 km/h as 25500. A last row's `limit=0..100`, cut to `limit=0..10`, sends 50 as 10. The owner decided against an end marker before rows had options. Does that still stand?
4. **One time that's too late stops the timeouts until the clock catches up.** With `na=65535 timeout=5` on the cruise row, give the time 1000000, route body:1 `78`, and give the times 10 and 5000. Nothing is returned, and the row stays `good`. The ticket asks for this, but a logger whose clock restarts or wraps gets no warning unless it compares `bridge.time` with its own.
5. **A table that can't be opened is reported as `"."`.** With no routes.txt, README.md's example prints `".": no such file or folder`, and so does the demo. Should they name the file?

The two open questions in NOTES.md, about a limit that's also the code, behave as described there.
