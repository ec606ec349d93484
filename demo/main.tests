import system { FakeDisk, FakeEnv, FakeLog, FakeStdout }

// Returns the exit code and the lines that were printed.
fn run(name: Str, take disk: FakeDisk) -> (Int, List<Text>) {
  var stdout = FakeStdout.new()
  env = FakeEnv { arguments: ["{name}"] }
  code = with Fs, Disk, FileInfo, FileControl = edit disk,
      Console, Stdout = edit stdout,
      Env = env,
      Log = FakeLog.new() {
    main()
  }

  (code, stdout.out.utf8_lossy().lines().map(line => "{line}"))
}

fn disk_with(name: Str, text: Str) -> FakeDisk {
  var disk = FakeDisk.new()
  disk.files[name] = copy text.bytes
  disk
}

fn run_with_table(text: Str) -> (Int, List<Text>) {
  run("routes.txt", disk_with("routes.txt", text))
}

const sample: [u8] = embed "routes.txt"

test "the sample table routes a frame each way, loses the engine's signals and limits a speed" {
  (code, lines) = run_with_table(sample.utf8_lossy())
  expect code == 0
  expect lines == [
    "now road_speed=waiting coolant=waiting cruise_speed=waiting",
    "in  drive:0x101 9222d606" + "00".repeat(28),
    "    road_speed: 8850 -> 88",
    "    coolant: 1750 -> 127",
    "out body:0x20 587fffffffffffff",
    "in  body:0x31 7800000000000000",
    "    cruise_speed: 120 -> 12000",
    "out drive:0x200 0000000000000000ee02" + "00".repeat(22),
    "now road_speed=good coolant=saturated cruise_speed=good",
    "at  50 ms",
    "in  drive:0x101 ffffd606" + "00".repeat(28),
    "    road_speed: 65535 -> 255",
    "    coolant: 1750 -> 127",
    "out body:0x20 ff7fffffffffffff",
    "now road_speed=invalid coolant=saturated cruise_speed=good",
    "at  600 ms",
    "out body:0x20 ff80ffffffffffff",
    "now road_speed=stale coolant=stale cruise_speed=good",
    "in  body:0x31 ff00000000000000",
    "    cruise_speed: 255 -> 18000",
    "out drive:0x200 00000000000000006504" + "00".repeat(22),
    "in  body:0x31 1400000000000000",
    "    cruise_speed: 20 -> 3000",
    "out drive:0x200 0000000000000080bb00" + "00".repeat(22),
    "now road_speed=stale coolant=stale cruise_speed=saturated",
  ]
}

test "a bad table is reported, and nothing is routed" {
  (code, lines) = run_with_table("a drive:0x101 0 u8 -> body:0x20 60 u8 1 0")
  expect code == 1
  expect lines == [
    "routes.txt: the routing table is refused:",
    "  line 1's target (body:0x20, bits 60 to 67) is outside its frame of 64 bits",
  ]
}

test "a missing table is named" {
  expect run("nosuch.txt", FakeDisk.new()) == (1, ["nosuch.txt: no such file or folder"])
}

test "an empty table is named" {
  expect run("blank.txt", disk_with("blank.txt", ""))
    == (1, ["blank.txt: the routing table is refused:", "  the file is empty"])
}

type Trouble = missing | folder | denied | empty | unreadable_row | overlap

test "whatever stops a table from loading, its name comes first, and then the reason" {
  name = each("a.txt", "bench/my routes", "Öl.txt")
  var disk = FakeDisk.new()
  reason = match each(Trouble.all) {
    :missing => "no such file or folder"
    :folder => {
      disk.folders[name] = true
      "it's a folder"
    }
    :denied => {
      disk = disk_with(name, sample.utf8_lossy())
      disk.denied.push(name)
      "access is denied"
    }
    :empty => {
      disk = disk_with(name, "")
      "the file is empty"
    }
    :unreadable_row => {
      disk = disk_with(name, "//a drive:1 0 u8 -> body:1 0 u8 1 0")
      "only # starts a comment"
    }
    :overlap => {
      disk = disk_with(name, "a drive:1 0 u8 -> drive:1 7 u8 1 0")
      "overlaps"
    }
  }

  (code, lines) = run(name, disk)
  expect code == 1 and lines[0].starts_with("{name}: ") and lines.join("\n").contains(reason)
}
