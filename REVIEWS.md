# Reviews

## 2027-01-07, at 950c027 (after `limit`)
No bug was found.

### What was tried
- 40,000 generated tables, loaded from files and compared with a separate model in exact fractions. They had every mix of options, widths from 1 to 64, extreme scales and offsets, frames that are both source and target, mistyped rows, mixed line endings and broken UTF-8 in comments. The refusals agreed on the lines, fields and options at fault. The other tables agreed through 1.6 million calls of `route`, `advance_to`, `remember`, `latest`, `statuses` and `translate`, with values at the edges of `valid` and `limit`, tied deadlines, and times that went back or up to 2^63 - 1.
- Routes built in code with limits at, inside and outside the type's ends, with and without a code, and a copied gateway.
- A table reached through a link, a pipe or a FIFO, one in Latin-1 or UTF-16, an empty one, the same one twice, a folder, a missing file, and the demo's table cut at each byte of its last row.
- A million rows with options, 500,000 faulty rows, 20 MB of random bytes, a 20 MB number, and one frame with 256 targets that all go stale together. None took much over a second.
- README.md's example, in a new program that added the package as it says.

### For the owner to decide
None of these breaks the spec or a ticket, but each could hurt a user. The first two use this table, and a payload is given by its first bytes:

    cruise  body:1  0  u8  ->  drive:2  0   u16  100  0  limit=3000..18000
    other   body:3  0  u8  ->  drive:2  16  u8   1    0

1. **A field with limits can be sent outside them before its source arrives.** Routing body:3 `07` first returns drive:2 `00 00 07`, a cruise speed of 0. If drive:2 `ff ff` has arrived from its own sender, it returns `ff ff 07`, which is 65535. The ticket asks for this, and `na` avoids it. Should a row with limits need a code, or start within them?
2. **`remember` can replace a limited reading, and the row still says `good`.** Route body:1 `78`, remember drive:2 `ff ff`, and route body:3 `07`. That returns drive:2 `ff ff 07`, and the statuses are good and good. So a host that sets its spare bits again while it runs sends 65535 until body:1 next arrives. Should `remember` leave filled fields alone, as an arriving frame does?
3. **A file that's cut short can lose its limits and still load.** Cut just after its last offset, demo/routes.txt sends 255 km/h as 25500. A last row's `limit=0..100`, cut to `limit=0..10`, sends 50 as 10. The owner decided against an end marker before rows had options. Does that still stand?
4. **One time that's too late stops the timeouts until the clock catches up.** With `na=65535 timeout=5` on the cruise row, give the time 1000000, route body:1 `78`, and give the times 10 and 5000. Nothing is returned, and the row stays `good`. The ticket asks for this, but a logger whose clock restarts or wraps gets no warning unless it compares `bridge.time` with its own.
5. **A table that can't be opened is reported as `"."`.** With no routes.txt, README.md's example prints `".": no such file or folder`, and so does the demo. Should they name the file?

The two open questions in NOTES.md, about a limit that's also the code, behave as described there.

## 2027-01-07, at 42c0181 (a second look at the same code)
No bug was found.

### What was tried
- Handles for a folder, for listed files, and from a writable grant with a size limit. The names included `..`, an absolute path, and links that loop, dangle or leave the folder. Also 200 loads at once, a load after its deadline, and a pipe that stalls between rows. Each gave the whole table or an error.
- A table that's replaced while it's being loaded, by a rename, by overwriting and by truncating. See 8 below.
- Every field that either bus can have (32,896), 300,000 extreme scales with many ties built from a known answer, and 3,000 densely packed tables of up to 300 rows with 300,000 calls. Optimized and development builds both agreed with a new model in exact fractions. So did JavaScript and Wasm builds, on all of the fields and a tenth as many scales and tables.
- The largest table that can be accepted: 10,485,760 rows of one bit, each with a code and a timeout. It loaded in 8 seconds, every frame was routed in 5, and every row went stale in one call of 3, in 6.1 GB. A frame with 256 targets takes about 0.1 ms.
- A host that tries to edit or forge a `Table`, a `Gateway` or a frame's id, or passes a bad field, width, denominator or value. Each was refused by the compiler, or panicked as README.md says.
- A released host in which eight tasks share one gateway, for 1.6 million frames.
- Near misses in a row, such as `1_000`, `1e2`, `0.5..9`, a Unicode minus, a missing name or offset, and two rows on one line. All were refused.
- Giving a gateway the frames that it sent. See 6 below.

### For the owner to decide
These are numbered on from the first review's, and none breaks the spec or a ticket. The first two use this table:

    speed   drive:1  0  u8  ->  body:9   0  u8  1  0  na=255 timeout=100
    cruise  body:2   0  u8  ->  drive:1  8  u8  1  0

6. **A gateway takes its own frames for real readings, if it's given them back.** That happens on a bus that echoes what's sent, or when a logger replays a whole capture. Route body:2 `78`, and give back the drive:1 `00 78` that it returns. Then body:9 goes out as a speed of 0, and the row is `good`, though the engine has never spoken. If the engine sends `58` once and falls silent, and body:2 is routed and echoed every 80 ms, the speed stays 88 and `good`. Two frames that are each other's targets echo without end. The package can't tell who sent a frame. Should README.md tell hosts to drop their own?
7. **A stale reading is still sent in its source frame, if that's also a target.** Route drive:1 `58`, and give the time 5000, which returns body:9 `ff`. Routing body:2 `78` then returns drive:1 `58 78`. So the body bus is told that the speed is missing, while the drivetrain gets the old 88 in a new frame. SPEC.md says to keep those bits. Should README.md warn of it?
8. **A table that's rewritten in place while it's loaded can load as no rows, or as a mix of two versions.** One process rewrote a file of 2,000 rows over and over, while another loaded it 3,000 times. When it truncated first, as a plain save does, 2,599 loads gave an empty table and 63 gave just 1,232 rows. When it overwrote, 10 gave rows from both versions. None of those failed. A rename was always safe. Getting the file there whole is the host's job, but should README.md say to replace it by a rename, and should an empty file be refused?
9. **A row that's commented out in another style is still routed.** `//cruise body:1 0 u8 -> drive:2 0 u16 100 0` loads, and body:1 `78` returns drive:2 `e0 2e`. Rows that begin `;cruise` or `--cruise` load too, since the marker becomes part of the name. With a space after `//`, the table is refused. Should a name have to begin with a letter or a digit?
10. **A row can still hide in a comment behind a byte that some tools take for a line ending.** `# x`, then U+001E or the single byte 0x85 (Latin-1's "next line"), then a row, loads with no rows. The ticket lists just five characters, and asks for 0x85 to be accepted, so this is only worth changing if tables come from such tools.
