# gateway
This Stet package translates signals between a body-control bus and a drivetrain bus. A routing table says which field of which frame each signal comes from, where it goes and how it's rescaled. The package rescales exactly, rounds half to even, and saturates at the target field's range, so a value never wraps. A row of the table can also have a code that tells receivers when its signal is missing, and limits that are narrower than its field.

It's meant for a host program on a test bench or in a logger. It does no bus I/O and reads no clock: you give it each incoming frame and the time, and it returns the frames to send.

## Using it
These commands make a host program, and let it and the package read a table. `$GATEWAY` is the path of this folder.

```sh
stet new host tool empty
cd host
echo '  may read routes.txt' >>package.stet
stet add "$GATEWAY" bench/gateway
echo '  may use files.read' >>package.stet
```

Save this table as routes.txt. It sends two of the engine's signals to the dashboard, and converts them to km/h and °C.

```text
# signal  source       bit  type      target     bit  type  scale  offset  options
speed     drive:0x101  0    u16   ->  body:0x20  0    u8    1/100  0       na=255 timeout=100
coolant   drive:0x101  16   u12   ->  body:0x20  8    i8    1/10   -40
```

Save this program as src/main.stet. It routes one frame from the engine, which then falls silent.

```stet
import grants
import bench/gateway { Field, Format, Frame, FrameId, Gateway }

fn main() -> u8 {
  routing = gateway.load(grants.readable("routes.txt")) catch problem {
    reason = "{problem}".trim_prefix(`".": `)  // A handle calls its own file ".".
    Console.print("routes.txt: {reason}")
    return 1
  }

  var bridge = Gateway.new(routing)

  // This has to come from another sender. Drop any frame that the gateway itself sent.
  var engine = Frame.zeros(FrameId.drive(0x101))
  engine.pack(Field { start: 0, format: Format.unsigned(16) }, 8850)   // 88.5 km/h
  engine.pack(Field { start: 16, format: Format.unsigned(12) }, 1750)  // 135 °C

  // Give the time before every frame, and also while the buses are silent.
  for outgoing in bridge.advance_to(20) { Console.print("at 20 ms: {outgoing}") }
  for outgoing in bridge.route(engine) { Console.print("at 20 ms: {outgoing}") }
  for outgoing in bridge.advance_to(200) { Console.print("at 200 ms: {outgoing}") }
  0
}
```

Build it and run it, by `stet build src/main.stet --dev -o example && ./example`. It prints this:

```output
at 20 ms: body:0x20 587f000000000000
at 200 ms: body:0x20 ff7f000000000000
```

The speed of 88.5 is a tie, so it's rounded to the even 88 (`58`). The temperature is too high for an i8, so it stops at 127 (`7f`). By 200 ms the speed has timed out, so the frame is sent again with the speed's code (`ff`).

demo/main.stet is a larger example, which reports a table's problems or else routes a frame each way. It then shows a failed sensor, a silent engine and cruise speeds outside their limits. Run it from this folder:

    stet build demo/main.stet -o tmp/demo && tmp/demo demo/routes.txt

## Warnings
**Drop the frames that the gateway itself sent, before you call `route`.** They come back on a bus that echoes, or when a whole capture is replayed, and a gateway can't tell who sent a frame. If such a frame is also a source, its bits are taken for real readings. A sender that has never spoken then seems to send zeros, one that has fallen silent may never go stale, and their rows say `good`. Two frames that are each other's targets echo without end.

**Give it a time that never restarts or wraps.** A gateway ignores a time that's earlier than its own, and doesn't tell you. So after a clock restarts or wraps, nothing goes stale until that clock catches up with the gateway's time, and a silent sender's rows go on saying `good`. You can notice this by comparing your clock with `bridge.time`.

**A source frame that's also a target is still sent with its stale source bits.** A timeout puts a code in the row's target field, and leaves its source field alone. If another row then sends that source frame, it goes out with the old reading in it, while the other bus is told that the signal is missing.

**A file that's caught partly written can still load,** since a table has no end marker. It may lack its later rows, or have its last row's offset or options cut short or its options lost. So replace a table's file by writing a new one beside it and renaming that, and never by rewriting it in place.

**Print a refusal as the example does, or go through its `problems`.** If it's logged, or left to fail `main`, Stet puts it on one line and cuts it at 1,000 bytes, which is about ten problems. Name the table yourself, since a handle doesn't tell the package which file it's for.

## The calls
A gateway remembers the latest contents of every frame, which start as zeros apart from any codes. A target field is *filled* from the start if its row has a code, and otherwise once its row's source frame has been routed.

| Call | What it does |
|-|-|
| `load(handle)`, `load(folder, name)` | It reads a table through a read-only handle. It fails with `io.Error`, or with `Refused`, whose `problems` give the lines at fault, or say that the file is empty. |
| `Table.parse(text)`, `Table.new(routes)` | They make a table from text or from `Route`s, with the same checks. |
| `Frame.new(id, payload)` | It makes a frame, or fails with `WrongSize`. `payload()` gives its bytes back. |
| `bridge.route(frame)` | It stores the frame, apart from its filled fields, and returns each target frame that its signals go to. |
| `bridge.advance_to(ms)` | It gives the time, which starts at 0 and never goes back. It returns each target in which a real reading has just been replaced by its code. |
| `bridge.statuses()` | It lists a `Status` for each of `bridge.table.routes`, with or without options. |
| `bridge.remember(frame)` | It stores the frame as `route` does, so it can give start values or set spare bits. It isn't an arrival, and changes neither a status nor which fields count as filled. |
| `bridge.latest(id)` | It returns a frame's latest contents. |
| `table.translate(source, edit target)` | It packs one target, for a host that keeps the frames itself, and `table.targets_of(id)` lists them. It obeys `na`, `valid` and `limit`, and ignores `timeout`, as do `route.translate(value)` and `route.status_of(value)`. |
| `table.routes_from(id)` | It lists the rows that read a frame, as for a log. |
| `frame.unpack(field)`, `frame.pack(field, value)` | They read and write one field. They panic unless `field.fits(bus)`, which holds for every field of a table. |

## The buses
A `body` frame has 8 bytes, and a `drive` frame has 32. Each bus numbers its frames from 0 to 0xffff. On both, bit 0 is the lowest bit of the first byte, bit 8 is the lowest of the second, and a field starts with its lowest bit.

## The table
Each line is a row, with spaces or tabs between its words. Only `#` starts a comment.

    # signal  source       bit  type      target     bit  type  scale  offset  options
    coolant   drive:0x101  16   u12   ->  body:0x20  8    i8    1/10   -40     na=-128 valid=0..0xfa0 timeout=500

- A signal's name begins with a letter, a digit, `_` or any character that isn't ASCII. Otherwise its line can't be read, so a row that's commented out with `//`, `;` or `--` refuses the table. The rest of a name is free, and so are the names of routes built in code.
- A frame's number is in decimal, or in hex after `0x`.
- A type is `u1` to `u64`, or `i1` to `i64` in two's complement.
- The target gets source × scale + offset. A scale is `n` or `n/d`, in signed 64-bit integers. `d` can't be 0, and if it's negative, neither number can be -2^63.
- An offset is `n` or `n/d`, where `n` is from -2^63 to 2^64 - 1, and `d` is from 1 to 2^63 - 1. So °F to °C is `5/9 -160/9`. In code, that's `Scale { numerator: 5, denominator: 9, offset: -160, offset_denominator: 9 }`, and a whole offset needs no `offset_denominator`.
- A line can't be read if its comment holds U+000B, U+000C, U+0085, U+2028 or U+2029. Some editors start a new line at those, but here only LF, CR LF and CR do.

The whole table is refused if a line can't be read, a field points outside its frame, an option breaks its rule, or any two fields of one frame overlap, whether they're sources or targets. So one signal can't be sent to two places.

A file of no bytes is refused as empty, since a failed or unfinished save leaves one. Any other table may have no rows.

## Options
A row's options follow its offset, in any order, each at most once. Their numbers are decimal with an optional sign, or hex after `0x`. Hex is a value and not a bit pattern, so an i8's lowest is `-128` and not `0x80`.

| Option | What it means | Its rule |
|-|-|-|
| `na=CODE` | The target's code for "not available". Real readings saturate one short of it. | It's the lowest or highest value of the target's type. |
| `valid=LOW..HIGH` | The source values that are real readings, ends included. Any other sends the code. | It needs `na`. Both ends fit the source's type, and LOW is no more than HIGH. |
| `timeout=MS` | The signal is stale once more than MS milliseconds have passed since its source frame was last routed. | It needs `na`, and is from 1 to 2^63 - 1. |
| `limit=LOW..HIGH` | The target values, after scale and offset, that a real reading is kept within. A rounded result below LOW becomes LOW, and one above HIGH becomes HIGH. | Both ends fit the target's type, and LOW is no more than HIGH. They can't both be the row's code. |

In code, give the `Route` `options: Options { na: -128, valid: ValidRange { low: 0, high: 0xfa0 }, timeout: 500 }`. Limits are a range too, as in `Options { limit: ValidRange { low: 3000, high: 18000 } }`.

Limits apply only to real readings. A code is sent even if it's outside them, and if a limit is the code, readings stop one short of it. A row with limits needs no code, and then its field isn't checked against them until its source is first routed. It holds zeros, or whatever its own frame arrived with or was given by `remember`, and another row's signal sends it as it is.

A field with a code holds it from the gateway's start until a real reading arrives, and whenever the latest value is invalid or stale. A row's status is the first of these that applies:
1. `waiting`: its source frame has never been routed.
2. `stale`: its timeout has passed.
3. `invalid`: its latest value was outside `valid`.
4. `saturated`: the rounded result had to be changed to fit its field or its limits, or to avoid the code.
5. `good`.

## What's proved
These hold for every table, frame, value and time.

Loading a table:
- `load` asks once for the whole of the named file, with no size limit of its own, and fails with `io.Error` exactly when that read fails.
- A table from `load` or `Table.parse` has one route for each row of the text, in order, with that row's line number, name, fields, scale, offset and options.
- A table is accepted exactly when it isn't a file of no bytes, every line can be read, no field overlaps another or points outside its frame, and every option keeps its rule. `Table.new` checks routes in the same way, and there's no other way to make a `Table`.
- No row can hide in a comment behind one of the five line breaks that "The table" lists. Nor is a table accepted if a line's first word, outside a comment, begins with an ASCII punctuation mark other than `_`.
- A file of no bytes is refused as empty, and nothing else is. Any other refusal names each line that can't be read, and each field or option at fault in the other rows. It blames nothing else, and each pair that it lists does overlap.
- The message for an unreadable line has nothing but printable ASCII and tabs.

Rescaling and packing a value, with or without a gateway:
- A source value gives its row's code exactly when it's outside `valid`. Any other is a real reading, whose exact result, offset included, is rounded once, half to even.
- That result is kept if it's within the row's limits, or within the target's range if the row has none. Otherwise it becomes the nearer end. Either way, it stops one short of the row's code.
- Nothing wraps, so a higher real reading never gives a lower result. With a negative scale, it never gives a higher one.
- A value that fits a field is unpacked as it was packed, and is stored as "The buses" describes.

Routing frames and giving the time:
- `route` returns each of the incoming frame's targets once, in the order in which that frame's rows first name them. Each holds all of its signals from that frame.
- `advance_to` returns each target that lost a real reading once, with all of its new codes, in the table's order of the rows that lost one. It returns no other frame.
- `route` and `remember` store every bit of the frame that they're given, apart from its filled fields. Beyond that, `route` and `table.translate` change only the fields that the frame's signals go to, and `advance_to` changes only those that go stale in that call.
- `statuses` gives each row the status that "Options" describes. A frame arrives only by `route`, at the gateway's time. Only `advance_to` moves that time, and never back.
- In every frame that a gateway returns or shows, a row's field holds its latest reading, rescaled, while the row is good or saturated. A field with a code holds that code exactly when its row is waiting, stale or invalid.

No table's text, incoming frame or time can make the package overflow, panic or loop forever, short of running out of memory.

The compiler also checks that `load` changes no file. The `must be proved` line in gateway.stet binds every file in src/, so `stet prove` refuses a claim there that's only tested. test/must_be_proved.sh checks that it still does.

### Where the proofs stop
- The rules for limits are about real readings, and not about every frame that's sent. "Options" says when a field can be outside its limits.
- The proofs start from the bytes that the handle's `read` returns, so they can't tell that a file was cut short before it was read. They also assume the claims of Stet's standard library.
- Which lines can be read, and what a row means, are defined by src/grammar.stet. It's written apart from the parser, and it's only tested that it matches "The table" and "Options" above.

## What's checked at run time
A field that you pass to `unpack` or `pack` has to fit its frame, and a number that you use as a `Width`, a `Denominator` or a `Value` has to be in range. Unless your own program proves that, it's checked on every call, and the call panics if it's false.

## What's only tested
- The handle's `read` returns the whole file, or fails if the disk does or the file is over the handle's size limit.
- A refusal lists its problems in a fixed order, lists none twice, and quotes the right word or character of an unreadable line.
- `FrameId.body` and `FrameId.drive` make the id that they're given, and frames and refusals print as they should.
- The demo works, and the example in "Using it" prints what's shown. test/readme_example.sh takes its commands, table, program and output from this page.
- Large tables work. test/largest.stet loads a file of 262,144 rows and routes every frame of both buses through it, with and without limits, and has it refused for one overlap in its last row. By hand, a table of 4 million rows loaded in about 2.5 seconds and 2.2 GB, and a table like the demo's, without its options, routed 16 to 20 million frames a second.
- Giving the time is cheap when nothing goes stale. test/timeouts.stet gives it before each of a million frames, with 10,000 timeouts running and then with 262,144, in about 2 seconds in all.

To check all of this, run `stet prove --thorough` and then `stet test --thorough --scripts`. The tests also compare the gateway with a plain model, which is in tests/model.tests. NOTES.md has the finer rules, and AGENTS.md says where the code and the tests go.
