# Notes

## Open questions
None.

## Rules that must always hold
1. A rescaled value is the exact result, fractional offset included, rounded once, half to even.
2. A value that's too large or too small for its field, or for its row's limits, stops at the nearer end, or one short of it if that's the row's code. It never wraps.
3. A value that fits a field is read back as it was packed.
4. Routing never changes a bit of a target frame outside the routed fields.
5. No frame is routed with a table whose fields overlap or point outside a frame, or whose options break their rules, and a well-formed table with no such fault is never refused, unless it's a file of no bytes.
6. Every signal of an incoming frame reaches the field that its row names, as the row's code if it's invalid.
7. The routing table's file is never changed.
8. A table is made from the whole of its file. No row is lost, misread or made up.
9. A refusal names every line that can't be read and every other row that's at fault, and blames no sound one.
10. Once a row has filled its field, only its source's arrival or its going stale changes that field. A field with a code is filled from the start.
11. No row is silently lost in a comment through U+000B, U+000C, U+0085, U+2028 or U+2029.
12. In every frame that a gateway returns or shows, a field with a code holds that code exactly when its signal is waiting, stale or invalid. Otherwise it holds the latest reading, rescaled. So a real reading never looks missing, and a missing one never looks real.
13. The passing of time changes no bit outside the fields that go stale.
14. A rescaled value never lands outside its row's limits. A code isn't a rescaled value, so it's sent whatever the limits are.
15. Limits change no result that's already within them.
16. No row is routed from a line whose first word begins with an ASCII punctuation mark other than `_`.
17. A file of no bytes never gives a table.

## Other rules
- Decided by the owner: two rows that read overlapping source fields refuse the table, so one signal can't be sent to two places.
- Decided by the owner: a table has no end marker. Getting the file there whole is the host's job.
- Decided by the owner: a target isn't held back for sources that haven't arrived, since one silent sender would then block the others' signals.
- Decided by the owner: a host that builds routes or reads their fields must still compile after a change. One that lists every field or case of a type may need an edit.
- Decided by the owner: `na=255 limit=0..255` loads and stops at 254, and `na=255 limit=255..255` is refused.
- Decided by the owner: a row with limits needs no code, and its field needn't start within them.
- Decided by the owner: comments may hold any character but the five in rule 11.
- Decided by the owner: a gateway's time never goes back.
- Decided by the owner: a source frame that's also a target keeps its source bits, even when they're stale.
- A row may route between two frames of one bus, or between two fields of one frame.
- A frame that the gateway packs is never routed onward. Nothing is lost by that, since no target field can also be a source.
- A target is returned every time that one of its sources arrives, even if it hasn't changed. Its fields from sources that haven't arrived yet hold their codes. Those with no code keep what the target last arrived with or was given by `remember`, or else are zeros.
- Targets are returned in the order in which the incoming frame's rows first name them. A frame that no row reads returns nothing, and isn't an error.
- Giving the time returns no frame for a signal that's still waiting, or that goes stale while it's invalid, since no real reading is lost. A host that wants to send the codes at the start can get them from `latest`.
- A negative time is earlier than any gateway's, so it changes nothing.
- A status is about the value that was last routed, whatever `remember` has since put in its source.
- The table's order, for routes built in code, is that of their list and not of their `line`s.
- A file that holds only a byte-order mark isn't empty, and loads with no rows.
- Signals' names are only labels, and may repeat.
- A refusal lists the unreadable lines, each with its first mistake, then the fields outside their frames, then the overlaps, then the options that break their rules. Every overlapping field is named, but not every pair.
- A line's first word is taken for its name, even if the rest isn't a row. So `// a note` is refused for its name, and is told that only `#` starts a comment.
- Every word after the offset is taken for an option. One that's unknown or repeated, or whose number can't be read or held, makes its line unreadable. If they can all be read, each that breaks a rule is listed once, and the row is still checked for overlaps and against its frame's size.
- An option's hex number has no sign, and its `0x` is in lower case.
- A `Route` that's in no table hasn't been checked. Its `translate` ignores a `valid` that has no `na`, and keeps real readings off a code that isn't at an end by going one lower. It applies LOW, then HIGH, then the target's range and then the code, so the later one wins if they disagree.
- A line break in a comment counts as coming after any mistake in the row's words, and the refusal quotes the first one. Like any unreadable line, its row isn't checked for overlaps or against its frame's size.
- Outside a comment, a form feed counts as a space, and U+000B, U+0085, U+2028 and U+2029 are part of a word.
- When a refusal is printed, anything that it quotes from the file, other than printable ASCII and tabs, is written as a code such as `\u{a0}`. `Malformed.found` has the text unescaped.
- The numbers in a scale or an offset may begin with `+`, and hex digits may be in either case.
- A minus sign on a scale's denominator is moved to its numerator. One on an offset's makes the line unreadable.
- A scale or an offset needn't be in lowest terms, and its `Route` keeps it unreduced.
- Lines may end in LF, CR LF or CR, and the file may begin with a byte-order mark, or two. Bytes that aren't UTF-8 are accepted in comments and names, and read as U+FFFD.
