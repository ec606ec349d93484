# Notes

## Rules that must always hold
1. The routing table's file is never changed.
2. A table is made from the whole of its file, and no row is lost, misread or made up. So no row is silently lost in a comment through U+000B, U+000C, U+0085, U+2028 or U+2029, and none is routed from a line whose first word begins with an ASCII punctuation mark other than `_`.
3. No frame is routed with a table whose fields overlap or point outside a frame, or whose options break their rules, and a file of no bytes never gives a table. No other well-formed table is refused.
4. A refusal names every line that can't be read and every other row that's at fault, and blames no sound one.
5. A rescaled value is the exact result, fractional offset included, rounded once, half to even.
6. A rescaled value never wraps, and never lands outside its field or its row's limits. One that's too large or too small stops at the nearer end, or one short of it if that's the row's code. Limits change no result that's already within them. A code isn't a rescaled value, so it's sent whatever the limits are.
7. A value that fits a field is read back as it was packed.
8. Every signal of an incoming frame reaches the field that its row names. In every frame that a gateway returns or shows, a field with a code holds that code exactly when its signal is waiting, stale or invalid, and otherwise holds the latest reading, rescaled. So a real reading never looks missing, and a missing one never looks real.
9. Once a row has filled its field, only its source's arrival or its going stale changes that field. A field with a code is filled from the start.
10. Routing changes no bit of a target frame outside the routed fields, and the passing of time changes no bit outside the fields that go stale.

## Other rules
Routing:
- A row may route between two frames of one bus, or between two fields of one frame.
- A target is returned every time that one of its sources arrives, even if it hasn't changed. The owner decided that it isn't held back for sources that haven't arrived, since one silent sender would then block the others' signals.
- A frame that no row reads returns nothing, and isn't an error.
- A frame that the gateway packs is never routed onward. Nothing is lost by that, since no target field can also be a source.
- A negative time is earlier than any gateway's, so it changes nothing.
- Giving the time returns no frame for a signal that's still waiting, or that goes stale while it's invalid, since no real reading is lost. A host that wants to send the codes at the start can get them from `latest`.

Routes built in code:
- The owner decided that a host which builds routes or reads their fields must still compile after a change. One that lists every field or case of a type may need an edit.
- The table's order is that of their list, and not of their `line`s.
- A `Route` that's in no table hasn't been checked. Its `translate` ignores a `valid` that has no `na`, and keeps real readings off a code that isn't at an end by going one lower. It applies LOW, then HIGH, then the target's range and then the code, so the later one wins if they disagree.

A table's text:
- The file may begin with a byte-order mark, or two. One that holds only a mark isn't empty, and loads with no rows.
- Bytes that aren't UTF-8 are accepted in comments and names, and read as U+FFFD.
- The owner decided that a comment may hold any character but the five in rule 2, even one such as U+001E that some tools take for a line ending.
- Outside a comment, a form feed counts as a space, and U+000B, U+0085, U+2028 and U+2029 are part of a word.
- Signals' names are only labels, and may repeat.
- The numbers in a scale or an offset may begin with `+`. They needn't be in lowest terms, and the `Route` keeps them unreduced. A minus sign on a scale's denominator is moved to its numerator, and one on an offset's makes the line unreadable.
- Hex digits may be in either case. An option's hex number has no sign, and its `0x` is in lower case.

Refusals:
- A refusal lists the unreadable lines, each with its first mistake, then the fields outside their frames, then the overlaps, then the options that break their rules. Every overlapping field is named, but not every pair.
- An unreadable line's row isn't checked for overlaps or against its frame's size.
- A line's first word is taken for its name, even if the rest isn't a row. So `// a note` is refused for its name, and is told that only `#` starts a comment.
- Every word after the offset is taken for an option. One that's unknown or repeated, or whose number can't be read or held, makes its line unreadable. If they can all be read, each that breaks a rule is listed once, and the row is still checked for overlaps and against its frame's size.
- A line break in a comment counts as coming after any mistake in the row's words, and the refusal quotes the first one.
- When a refusal is printed, anything that it quotes from the file, other than printable ASCII and tabs, is written as a code such as `\u{a0}`. `Malformed.found` has the text unescaped.
