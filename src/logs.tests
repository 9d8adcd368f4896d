import random
import ./plain

fn keys_of(bytes: [u8], log: LogNumber) -> List<Int> {
  var piece = source.Piece.new(), keys = List<Int>()
  source.Source.in_memory(copy bytes).read(0, bytes.size + 1, edit piece)
  parse(piece, log, edit keys)
  keys
}

// Shows each read as LINE=TIME/BIB in order of key, and then each bad line as LINE=VERDICT.
fn shown(bytes: [u8]) -> Text {
  var reads = List<(Int, Int)>(), bad = List<Text>()
  for index, found in keys_of(bytes, 5) {
    if found >= 0 { reads.push((found, index + 1)) }
    if problem(found) is some(verdict) { bad.push("{index + 1}={verdict.name}") }
  }

  good = reads.sorted().map(((read, line)) => "{line}={key.time_of(read)}/{key.bib_of(read)}")
  (good + bad).join(" ")
}

test shown {
  ""                               => ""
  "\n# nothing yet"                => ""
  "\u{feff}0:00:01,7\r\n\r\n 0:00:02.5 , 8 \n" => "1=1000/7 3=2500/8"
  "0:00:02,7\n0:00:01,9\n0:00:01,8\n0:00:01,8\n" => "3=1000/8 4=1000/8 2=1000/9 1=2000/7"
  "0:00:01\n0:00:01,\n0:00:01,7,8\n0:00:01,7\n" => "4=1000/7 1=unreadable 2=unreadable 3=unreadable"
  "48:00:00,7\n0:00:01,10000000\n" => "1=unreadable 2=unreadable"
  "0:00:01,1042\n0:00:02,10"       => "1=1000/1042 2=cut_off"
}

expect shown([0xff, 0, '\n']) == "1=unreadable"

table Part | text: Str {
  early    | "0:00:01,7\n"
  late     | "0:00:02.5,3\n"
  usual    | "00:00:02.500,3\n"
  unended  | "0:00:03,4"
  newline  | "\n"
  comment  | "#"
  space    | " "
  junk     | "é,"
}

test "every line that's a read is accounted for once" (parts: List<Part>, log: LogNumber) {
  text = parts.map(part => part.text).join("")
  var reads = List<Int>()
  for index, line in text.lines() {
    if not line.is_blank() and not line.trim().starts_with("#") { reads.push(index + 1) }
  }

  var accounted_for = List<Int>()
  for index, found in keys_of(text, log) {
    if found >= 0 or problem(found) is not none { accounted_for.push(index + 1) }
    expect found < 0 or key.log_of(found) == log
  }

  expect accounted_for == reads
}

table Ending | text: Str {
  lf         | "\n"
  cr_lf      | "\r\n"
  cr         | "\r"
}

test "however the lines end, each read is in one that gives a key or a reason" (
  lines: List<(Bool, Ending)>,
) {
  var text = "", with_reads = List<Int>()
  for (is_comment, ending) in lines {
    if not is_comment { with_reads.push(text.count("\n")) }
    text.add("{if is_comment { "# reader 4" } else { "09:00:00.000,7" }}{ending.text}")
  }

  codes = keys_of(text, 0)
  for index in with_reads {
    expect codes[index] >= 0 or problem(codes[index]) is not none
  }
}

fn expect_as_plain(bytes: [u8]) {
  lines = plain.parse_log("", bytes)
  good = lines.reads.sorted().map(read => "{read.line}={read.time}/{read.bib}")
  expect shown(bytes) == (good + lines.bad.map(((line, why)) => "{line}={why.name}")).join(" ")
}

test "a usual line with any one byte changed is read as the plain parser reads it" {
  set_time_limit(120s)
  line = each("47:59:59.999,9999999\n", "08:10:00.050,7\r\n", "39:09:50.909,01234567\n")
  var bytes = List<u8>()
  for at in 0..line.size {
    for byte in 0..256 {
      bytes.extend(line)
      bytes[bytes.size - line.size + at] = u8(byte)
    }
  }

  expect_as_plain(bytes)
}

test "bibs of every length are read as the plain parser reads them" (seed: u32) {
  var rng = random.new(seed), text = "\n".repeat(rng.below(2) * rng.below(2 * stretch))
  for _ in 0..rng.below(300) {
    bib = rng.below(10_000_000_000).zero_pad(10).last_bytes(rng.below(11))
    text.add(
      "{clock.text(rng.below(clock.end_of_clock * 9 / 8))},{bib}{["\n", "\r\n"][rng.below(2)]}"
    )
  }

  expect_as_plain(text)
}

test "a usual line doesn't need the plain parser" (time: clock.Time, bib: key.Bib) {
  line = "{clock.text(time)},{bib}{each("\n", "\r\n")}"
  bytes = (line + "1".repeat(8)).bytes
  expect usual_key(bytes.load_le64(0), bytes.load_le64(8), bytes.load_le64(13), line.size)
    == key.pack(time, bib, 0)
}
