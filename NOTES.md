# Notes

## Open questions
- **May two rows read the same source field?** SPEC.md refuses a table in which "any fields" overlap, so this is refused too, and one signal can't be sent to two places. Allowing it would do no harm to any frame.
- **Can an offset be a fraction?** It's taken to be a whole number of the target's steps, added before rounding. So a conversion such as °F to °C in whole degrees, whose offset is -160/9, can't be written exactly.

## Rules that must always hold
1. A rescaled value is the exact result, rounded once, half to even.
2. A value that's too large or too small for its field stops at the nearer end. It never wraps.
3. A value that fits a field is read back as it was packed.
4. Routing never changes a bit of a target frame outside the routed fields.
5. No frame is routed with a table whose fields overlap or point outside a frame, and a well-formed table with neither fault is never refused.
6. Every signal of an incoming frame reaches the field that its row names.
7. The routing table's file is never changed.
