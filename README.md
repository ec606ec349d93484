# gateway
A Stet package that translates signals between a body-control bus and a drivetrain bus, as a routing table says. It rescales each signal exactly, rounds half to even, and saturates at the target field's range. A row can also have a code that tells receivers when its signal is missing, and limits that are narrower than its field. The package does no bus I/O and reads no clock: you give it each incoming frame and the time, and it returns the frames to send.

## Using it
Add it with `stet add DIR bench/gateway`, and write `may use files.read` below its entry in your package.stet. Your own limits need `may read routes.txt`, which can start as a copy of demo/routes.txt.

    import grants
    import bench/gateway { Frame, FrameId, Gateway }

    fn main() -> u8 {
      routing = gateway.load(grants.readable("routes.txt")) catch problem {
        reason = "{problem}".trim_prefix(`".": `)  // A handle calls its own file ".".
        Console.print("routes.txt: {reason}")
        return 1
      }

      var bridge = Gateway.new(routing)
      // This has to come from another sender. Drop any frame that the gateway itself sent.
      incoming = Frame.new(FrameId.body(0x31), [120, 0, 0, 0, 0, 0, 0, 0])
      now_ms = 20  // Give the time before every frame, and also while the buses are silent.
      for outgoing in bridge.advance_to(now_ms) { Console.print("{outgoing}") }
      for outgoing in bridge.route(incoming) { Console.print("{outgoing}") }
      0
    }

**Drop the frames that the gateway itself sent, before you call `route`.** They come back on a bus that echoes, or when a whole capture is replayed, and a gateway can't tell who sent a frame. If such a frame is also a source, its bits are taken for real readings. A sender that has never spoken then seems to send zeros, one that has fallen silent may never go stale, and their rows say `good`. Two frames that are each other's targets echo without end.

Print a refusal as this does, or go through its `problems`. Name the table yourself, since a handle doesn't tell the package which file it's for. If a refusal is logged, or left to fail `main`, Stet puts it on one line and cuts it at 1,000 bytes, which is about ten problems.

| Call | What it does |
|-|-|
| `load(handle)`, `load(folder, name)` | Reads a table through a read-only handle. It fails with `io.Error`, or with `Refused`, whose `problems` give the lines at fault, or say that the file is empty. |
| `Table.parse(text)`, `Table.new(routes)` | Make a table from text or from `Route`s, with the same checks. |
| `Frame.new(id, payload)` | Makes a frame, or fails with `WrongSize`. `payload()` gives its bytes back. |
| `bridge.route(frame)` | Returns each target frame that this frame's signals go to. If the frame is itself a target, the fields that rows have already filled, and those with a code, keep their contents, and its other bits are stored as they arrive. |
| `bridge.advance_to(ms)` | Gives the time, which starts at 0 and never goes back. Returns each target in which a real reading has just been replaced by its code, once, in the table's order of the rows that lost one. |
| `bridge.statuses()` | Lists a `Status` for each of `bridge.table.routes`, with or without options. |
| `bridge.remember(frame)`, `bridge.latest(id)` | Set and get a frame's contents. Bits that no row has filled keep what was last routed or remembered, and start as zeros. `remember` leaves the filled fields alone, as `route` does, and sets every other bit, so it can give start values. It isn't an arrival, and changes neither a status nor which fields count as filled. |
| `table.translate(source, edit target)` | Packs one target, for a host that keeps the frames itself. `table.targets_of(id)` lists them. It obeys `na`, `valid` and `limit`, and ignores `timeout`, as do `route.translate(value)` and `route.status_of(value)`. |
| `table.routes_from(id)` | Lists the rows that read a frame, as for a log. |
| `frame.unpack(field)`, `frame.pack(field, value)` | Read and write one field. They panic unless `field.fits(bus)`, which holds for every field of a table. |

demo/main.stet is a small test bench, which reports a table's problems or else routes a frame each way. It then shows a failed sensor, a silent engine and cruise speeds outside their limits:

    stet build demo/main.stet -o tmp/demo && tmp/demo demo/routes.txt

## The buses
A `body` frame has 8 bytes, and a `drive` frame has 32. Each bus numbers its frames from 0 to 0xffff. On both, bit 0 is the lowest bit of the first byte, bit 8 is the lowest of the second, and a field starts with its lowest bit.

## The table
Each line is a row, with spaces or tabs between its words. Only `#` starts a comment.

    # signal  source       bit  type      target     bit  type  scale  offset  options
    coolant   drive:0x101  16   u12   ->  body:0x20  8    i8    1/10   -40     na=-128 valid=0..0xfa0 timeout=500

- A signal's name begins with a letter, a digit, `_` or any character that isn't ASCII. Otherwise its line can't be read, so a row that's commented out with `//`, `;` or `--` refuses the table. The rest of a name is free, and so are the names of routes built in code.
- A frame's number is in decimal, or in hex after `0x`.
- A type is `u1` to `u64`, or `i1` to `i64` in two's complement.
- The target gets source × scale + offset. A scale is `n` or `n/d`, in signed 64-bit integers. `d` can't be 0, and if it's negative, neither number can be -2^63.
- An offset is `n` or `n/d`, where `n` is from -2^63 to 2^64 - 1, and `d` is from 1 to 2^63 - 1. So °F to °C is `5/9 -160/9`. In code, that's `Scale { numerator: 5, denominator: 9, offset: -160, offset_denominator: 9 }`, and a whole offset needs no `offset_denominator`.
- A line can't be read if its comment holds U+000B, U+000C, U+0085, U+2028 or U+2029. Some editors start a new line at those, but here only LF, CR LF and CR do.

The whole table is refused if a line can't be read, a field points outside its frame, an option breaks its rule, or any two fields of one frame overlap, whether they're sources or targets.

A file of no bytes is refused as empty, since a failed or unfinished save leaves one. Any other table may have no rows. **A file that's caught partly written can still load,** without some of its rows or options. So replace a table's file by writing a new one beside it and renaming that, and never by rewriting it in place.

## Options
A row's options follow its offset, in any order, each at most once. Their numbers are decimal with an optional sign, or hex after `0x`. Hex is a value and not a bit pattern, so an i8's lowest is `-128` and not `0x80`.

| Option | What it means | Its rule |
|-|-|-|
| `na=CODE` | The target's code for "not available". Real readings saturate one short of it. | It's the lowest or highest value of the target's type. |
| `valid=LOW..HIGH` | The source values that are real readings, ends included. Any other sends the code. | It needs `na`. Both ends fit the source's type, and LOW is no more than HIGH. |
| `timeout=MS` | The signal is stale once more than MS milliseconds have passed since its source frame was last routed. | It needs `na`, and is from 1 to 2^63 - 1. |
| `limit=LOW..HIGH` | The target values, after scale and offset, that a real reading is kept within. A rounded result below LOW becomes LOW, and one above HIGH becomes HIGH. | Both ends fit the target's type, and LOW is no more than HIGH. They can't both be the row's code. |

In code, give the `Route` `options: Options { na: -128, valid: ValidRange { low: 0, high: 0xfa0 }, timeout: 500 }`. Limits are a range too, as in `Options { limit: ValidRange { low: 3000, high: 18000 } }`.

Limits apply only to real readings. A code is sent even if it's outside them, and if a limit is the code, readings stop one short of it. What a field holds before its source is first routed, such as a start value from `remember`, isn't checked against them.

A field with a code holds it from the gateway's start until a real reading arrives, and whenever the latest value is invalid or stale. A row's status is the first of these that applies:
1. `waiting`: its source frame has never been routed.
2. `stale`: its timeout has passed.
3. `invalid`: its latest value was outside `valid`.
4. `saturated`: the rounded result had to be changed to fit its field or its limits, or to avoid the code.
5. `good`.

## What's proved
These hold for every table, frame, value and time.

Loading a table:
- `load` asks once for the whole of the named file, with no size limit of its own. It fails with `io.Error` exactly when that read fails.
- A table from `load` or `Table.parse` has one route for each row of the text, in order, with that row's line number, name, fields, scale, offset and options. No row is lost, misread or made up.
- A file of no bytes never gives a table. It's refused as empty, and nothing else is.
- Any other table is accepted exactly when every line can be read, no field overlaps another or points outside its frame, and every option keeps its rule. `Table.new` checks routes in the same way, and there's no other way to make a `Table`.
- No table is accepted if a comment holds U+000B, U+000C, U+0085, U+2028 or U+2029, so no row can hide behind one.
- No table is accepted if a line's first word, outside a comment, begins with an ASCII punctuation mark other than `_`.
- Unless the file is empty, a refusal's `problems` name each line that can't be read, and each field or option at fault in the other rows. They blame nothing else, and each pair that they list does overlap.
- The message for an unreadable line (a `Malformed`) has nothing but printable ASCII and tabs.

Rescaling a value, with or without a gateway:
- A source value gives its row's code exactly when it's outside `valid`. Any other is a real reading.
- A real reading's exact result, offset included, is rounded once, half to even.
- A result outside the row's limits, or the target's range if it has none, becomes the nearer end. It stops one short of the row's code. A result that had to be changed is `saturated`.
- So a real reading never lands outside its row's limits, and limits change no result that's already within them.
- Nothing wraps: a higher real reading never gives a lower result. With a negative scale, it never gives a higher one.

Packing and routing:
- A value that fits a field is unpacked as it was packed, and is stored as "The buses" describes.
- `route` returns each of the incoming frame's targets exactly once, in the order in which that frame's rows first name them. Each holds all of its signals from that frame.
- `route` stores the incoming frame as it arrives, apart from its filled fields. A field is *filled* from the start if it has a code, and otherwise once its row's source frame has been routed.
- Beyond that, `route` changes only the fields that the incoming frame's signals go to, and so does `table.translate`. So the only frame that changes a filled field by arriving is its row's source.
- `remember` sets every bit of its frame, apart from its filled fields.
- So once a row has filled its field, only its source's arrival or its going stale changes that field. While a row is good or saturated, its field holds its latest reading, rescaled and within its limits, in every frame that a gateway returns or shows.

Missing signals:
- In every frame that a gateway returns or shows, a field with a code holds that code exactly when its row's status is waiting, stale or invalid. Otherwise it holds the latest reading, rescaled.
- `statuses` gives each row the status that "Options" describes. A frame arrives only by `route`, at the gateway's time. Only `advance_to` moves that time, and never back.
- `advance_to` changes no bit outside the fields that go stale in that call. It returns just the targets that lost a real reading, in the table's order of the rows that lost one. Each comes once, with all of its new codes.

No table's text, incoming frame or time can make the package overflow, panic or loop forever, short of running out of memory.

The compiler also checks that `load` changes no file. The `must be proved` line in gateway.stet binds every file in src/, so `stet prove` refuses a claim there that's only tested. test/must_be_proved.sh checks that it still does.

### Where the proofs stop
- The rules for limits are about readings, and not about every frame that's sent. A code can be outside the limits. So can a field with no code until its source is routed, since it holds zeros, or whatever its own frame arrived with or was given by `remember`. Another row's signal then sends it as it is.
- The proofs start from the bytes that the handle's `read` returns, and assume the claims of Stet's standard library. A file that was cut short before it was read can still load, without its later rows, and with its last row's offset or options shortened or its options lost.
- Which lines can be read, and what a row means, are defined by src/grammar.stet. It's written apart from the parser, and it's only tested that it matches "The table" and "Options" above.

## What's checked at run time
- That a field which you pass to `unpack` or `pack` fits its frame, and that a number which you use as a `Width`, a `Denominator` or a `Value` is in range. The call panics otherwise, unless your own program proves it.

## What's only tested
- That the handle's `read` returns the whole file, or fails if the disk does or the file is over the handle's size limit.
- The order of a refusal's problems, that none is listed twice, and which word or character of an unreadable line it quotes.
- That `FrameId.body` and `FrameId.drive` make the id that they're given, and the rest of how frames and refusals print.
- The demo, and the example in "Using it", which test/readme_example.sh builds and runs.
- Size. test/largest.stet loads a file of 262,144 rows and routes every frame of both buses through it, with and without limits, and has it refused for one overlap in its last row. By hand, a table of 4 million rows loaded in about 2.5 seconds and 2.2 GB, and a table like the demo's, without its options, routed 16 to 20 million frames a second.
- That giving the time is cheap when nothing goes stale. test/timeouts.stet gives it before each of a million frames, with 10,000 timeouts running and then with 262,144, in about 2 seconds in all.
