// Loads logs, and deals out their reads to see what arrived.
import cores
import io
import system { FakeDisk }
import ./clock
import ./course
import ./entries
import ./meddler { Meddler, Plan, Step, Turns }
import ./parcel { Read, batch_size }
import ./plain
import ./reads { Hand }

// Bibs 1, 3 and 5000 are entered.
fn three_runners() -> Entries {
  race = course.parse("checkpoint start 0\ncheckpoint finish 1\nwave A 0:00:00")
  entries.parse("bib,name,gender,age,wave,team\n3,,F,,A,\n1,,M,,A,\n5000,,X,,A,\n", race)
}

const bibs: List<Int> = [0, 1, 2, 3, 5000, 9_999_999]
const times: List<Int> = [0, 1, 2, 1000, 70_000, 172_799_999]

type Choice = Int where 0 <= it <= 5

// Each line of each log is a choice of time and of bib.
fn expect_dealt(contents: [List<(Choice, Choice)>], piece_size: PieceSize) {
  // Each expected read is its time, bib, log and line.
  var files = List<LogFile>(), expected = List<(Int, Int, Int, Int)>()
  for number, lines in contents {
    var text = ""
    for index, (time, bib) in lines {
      text.add("{clock.text(times[time])},{bibs[bib]}\n")
      expected.push((times[time], bibs[bib], number, index + 1))
    }

    source = Source.in_memory(text.into_bytes())
    files.push(LogFile { name: "{number}", checkpoint: number, source })
  }

  expected.sort()
  reads = load(files, three_runners(), piece_size: piece_size).reads
  var hand = Hand.new()
  for bib in [1, 5000, 3] {
    reads.deal(bib / batch_size, edit hand, with_lines: false)
    keys = copy hand.keys_of(bib)
    reads.deal(bib / batch_size, edit hand)
    expect hand.keys_of(bib) == keys
    expect unpacked(reads, hand.of(bib)) == expected.filter(read => read.1 == bib)
  }

  expect unpacked(reads, reads.unknown_bibs) == expected.filter(read => read.1 is not 1 | 3 | 5000)
}

test "each read reaches its runner once, in order of time, with its log and line" (
  contents: List<List<(Choice, Choice)>>,
  piece_size: u8,
) {
  expect_dealt(contents, 1 + Int(piece_size))
}

test "so it does from a long log that's far out of order" {
  expect_dealt(
    [List.filled_by(9000, i => (Choice(5 - i % 6), Choice(i / 7 % 6)))],
    each(4000, 1 << 20),
  )
}

test "a log that grows while it's loaded is read as it ends up"
    with Fs, Disk, FileInfo, FileControl = FakeDisk.new() {
  io.save("log", "0:00:01,1\n0:00:02,")
  files: LogFiles = [LogFile { name: "log", checkpoint: 0, source: source.open("log") }]
  io.save("log", "0:00:01,1\n0:00:02,3\n")
  reads = load(files, three_runners()).reads
  var hand = Hand.new()
  reads.deal(0, edit hand)
  expect unpacked(reads, hand.of(3)) == [(2000, 3, 0, 2)]
}

test "a log that's read again keeps its own checkpoint, and its neighbours' reads stay"
    with Fs, Disk, FileInfo, FileControl = FakeDisk.new() {
  names: List<Text> = ["a", "b", "c"]
  var files = List<LogFile>()
  for checkpoint, name in names {
    io.save("./{name}", "0:00:0{checkpoint},3\n")
    files.push(LogFile { name, checkpoint, source: source.open("./{name}") })
  }

  io.save("b", "0:00:01,2\n0:00:01,3\n")
  reads = load(files, three_runners()).reads
  var hand = Hand.new()
  reads.deal(0, edit hand)
  expect unpacked(reads, hand.of(3)) == [(0, 3, 0, 1), (1000, 3, 1, 2), (2000, 3, 2, 1)]
  expect unpacked(reads, reads.unknown_bibs) == [(1000, 2, 1, 1)]
}

test "however a log is cut into pieces, a corrected read says how its line was logged" (
  lines: List<(Choice, Choice)>,
  chips: List<(Choice, Choice)>,
  shift: (Choice, Choice),
  piece_size: u8,
) {
  ms = times[shift.0] - times[shift.1]
  var repairs = Repairs {}
  repairs.shifts["log"] = ms
  for (chip, wearer) in chips { repairs.wearers[bibs[chip]] = bibs[wearer] }

  text = lines.map(((time, bib)) => "{clock.text(times[time])},{bibs[bib]}\n").join("")
  files: LogFiles = [LogFile { name: "log", checkpoint: 0, source: :in_memory(text.into_bytes()) }]
  reads = load(files, three_runners(), repairs, 1 + Int(piece_size)).reads
  var hand = Hand.new(), kept = copy reads.unknown_bibs
  for bib in [1, 3, 5000] {
    reads.deal(bib / batch_size, edit hand)
    kept.extend(hand.of(bib))
  }

  expect kept.size == lines.count(line => 0 <= times[line.0] + ms < clock.end_of_clock)
  expect reads.logs[0].is_shifted_away() == (kept.is_empty() and not lines.is_empty())
  for read in kept {
    (time, bib) = lines[read.line - 1]
    expect reads.as_logged(read) == key.pack(times[time], bibs[bib], 0)
  }
}

test "a log that's read again is corrected once"
    with Fs, Disk, FileInfo, FileControl = FakeDisk.new() {
  io.save("log", "0:00:01,1\n")
  files: LogFiles = [LogFile { name: "log", checkpoint: 0, source: source.open("log") }]
  io.save("log", "0:00:01,3\n0:00:02,1\n")
  var repairs = Repairs {}, hand = Hand.new()
  repairs.shifts["log"] = 5
  repairs.wearers[1] = 3
  reads = load(files, three_runners(), repairs).reads
  reads.deal(0, edit hand)
  expect unpacked(reads, hand.of(3)) == [(1005, 3, 0, 1), (2005, 3, 0, 2)]
  expect hand.of(3).map(read => reads.as_logged(read))
    == [key.pack(1000, 3, 0), key.pack(2000, 1, 0)]
}

fn is_unreadable(take source: Source, piece_size: PieceSize = 1 << 20) -> Bool {
  files: LogFiles = [LogFile { name: "log", checkpoint: 0, source }]
  load(files, three_runners(), piece_size: piece_size).reads.logs[0].is_unreadable()
}

fn is_refused(text: Str) -> Bool { is_unreadable(:in_memory(copy text.bytes)) }

test is_refused {
  ""                                  => false
  "\r\n# nothing yet\r\n \n"          => false
  "# a mat\n0:00:01,1"                => false
  "0:00:01,1\r"                       => false
  "junk\n0:00:01,2\n"                 => false
  "0:00:01,1\n0:00:02,1\r0:00:03,3\r" => false
  "09:19:11.400 ,\t10"                => false
  "# nothing yet"                     => false
  "0:00:01,1\njunk"                   => false
  "junk"                              => true
  "junk\n"                            => true
  "junk\n0:00:01,1"                   => true
  "0:00:01,1\r0:00:02,3"              => true
  "# a mat\r# its reader\n"           => true
}

test "with any byte in its cut-off line, a log is unreadable just if the plain model refuses it" {
  (before, after) = each(("", ""), ("09:1", ""), ("", "9,1"), ("# a", ""), ("0:00:01,1\n", ""))
  for byte in 0..256 {
    log = concat([before, [u8(byte)], after])
    expect is_unreadable(:in_memory(log)) == plain.is_refused(log)
  }
}

test "however a log is cut into pieces, it's unreadable just if the plain model refuses it" (
  scraps: plain.Scraps,
) {
  text = plain.log_of(scraps)
  for piece_size in [1, 7, 16, 1 << 20] {
    expect is_unreadable(:in_memory(copy text.bytes), piece_size) == plain.is_refused(text)
  }
}

test "a log that changes while it's loaded is unreadable just if it ends up so"
    with Fs, Disk, FileInfo, FileControl = FakeDisk.new() {
  (bad, good) = ("junk\n0:00:01;1\n", "junk\n0:00:01,1\n")
  (first, second) = each((bad, good), (good, bad))
  io.save("log", first)
  opened = source.open("log")
  io.save("log", second)
  expect is_unreadable(opened) == (second == bad)
}

// A log with a read of bib 3 at each of these seconds.
fn log_at(seconds: [Int]) -> Text {
  seconds.map(each => "{clock.text(1000 * each)},3\n").join("")
}

// Loads a log a line at a time while it's being changed. Returns the seconds of its reads, or none
// if it's refused.
fn load_while(first: [Int], steps: [Step]) -> List<Int>? {
  with Turns = Plan { steps } { load_on(1, first) }
}

fn load_on(core_count: Size, first: [Int]) -> List<Int>? {
  cores.at_most(core_count)
  io.save("file", log_at(first))
  files: LogFiles = [LogFile { name: "log", checkpoint: 0, source: source.open("file") }]
  with Disk = Meddler {} {
    reads = load(files, three_runners(), piece_size: 15).reads catch _ { return none }
    var hand = Hand.new()
    reads.deal(0, edit hand)
    hand.of(3).map(read => key.time_of(read.key) / 1000)
  }
}

test "a log that's found emptied is refused, even if it's then copied in as it was"
    with Fs, Disk, FileInfo, FileControl = FakeDisk.new() {
  emptied = Step { turn: 2, change: :copy_in("") }
  restored = Step { turn: each(3, 99), change: :copy_in(log_at([1, 2, 3])) }
  expect load_while([1, 2, 3], [emptied, restored]) is none
}

test "a log that was empty when it was opened is read as it ends up"
    with Fs, Disk, FileInfo, FileControl = FakeDisk.new() {
  io.save("file", "")
  opened = source.open("file")
  meddler.make(:append("junk\n"))
  expect is_unreadable(opened)
}

test "a log that's swapped for another and back gives none of the other's reads"
    with Fs, Disk, FileInfo, FileControl = FakeDisk.new() {
  swapped = Step { turn: 1, change: :swap(log_at([4, 5, 6])) }
  expect load_while([1, 2, 3], [swapped, Step { turn: 3, change: :swap_back }]) == [1, 2, 3]
}

test "a log that grows and is then found shorter is refused, though it's longer than it began"
    with Fs, Disk, FileInfo, FileControl = FakeDisk.new() {
  grown = Step { turn: 0, change: :append(log_at([4, 5])) }

  // The first three reads are of pieces, and the rest are of the whole log.
  cut = Step { turn: each(2..8), change: :copy_in(log_at([1, 2, 3, 4])) }
  expect load_while([1, 2, 3], [grown, cut]) is none
}

test "a log that never stops changing is accepted only if it's just being added to"
    with Fs, Disk, FileInfo, FileControl = FakeDisk.new() {
  rewrites = List.filled_by(99, turn => Step { turn, change: :copy_in(log_at([turn])) })
  expect load_while([0], rewrites) is none

  // This one grows just after each time that its end is found.
  additions = List.filled_by(99, i => Step { turn: 4 * i + 1, change: :append(log_at([i + 1])) })
  seconds = load_while([0], additions) else []
  expect seconds.size > 1 and seconds == List.filled_by(seconds.size, i => i)
}

test "a log that changes while it's compared is a copy just if it ends up so"
    with Fs, Disk, FileInfo, FileControl = FakeDisk.new() {
  (same, other) = (log_at([1, 2]), log_at([1, 3]))
  (first, second) = each((same, other), (other, same))
  io.save("file", first)
  files: LogFiles = [
    LogFile { name: "log", checkpoint: 0, source: source.open("file") },
    LogFile { name: "spare", checkpoint: 0, source: :in_memory(copy same.bytes) },
  ]

  // The log is read once to be parsed, and once to be compared.
  repairs = Repairs { shifts: Map.of_pairs([("log", 5)]) }
  steps: List<Step> = [Step { turn: each(0..4), change: :copy_in(second) }]
  with Turns = Plan { steps }, Disk = Meddler {} {
    expect load(files, three_runners(), repairs).moved_apart.get(0)
      == if second == same { 1 } else { none }
  }
}

type Meddling = append | copy_in | swap | swap_back
type Turn = Int where 0 <= it <= 11
type Meddlings = List<(Turn, Meddling, Choice)> where it.size <= 4

test "however a log changes while it's loaded, it gives what it ends up with, unless it shrank" (
  first_lines: Choice,
  meddlings: Meddlings,
) with Fs, Disk, FileInfo, FileControl = FakeDisk.new() {
  // No two versions have a read in common.
  var steps = List<Step>()
  for i, (turn, kind, lines) in meddlings {
    text = log_at(List.filled_by(lines, line => 10 * (i + 1) + line))
    steps.push(Step {
      turn,
      change: match kind {
        :append => :append(text)
        :copy_in => :copy_in(text)
        :swap => :swap(text)
        :swap_back => :swap_back
      },
    })
  }

  first = List.filled_by(first_lines, line => line)
  (loaded, plan) = with Turns = Plan { steps, sizes: [log_at(first).size] } {
    (load_on(1, first), Turns.so_far())
  }

  last = io.read("file")
  if loaded is some(seconds) {
    expect seconds == plain.parse_log("", last).reads.map(read => read.time / 1000).sorted()
    expect (plan.ends + [last.size]).all(end => end >= plan.sizes[0])
  } else {
    expect not plan.sizes.is_sorted()
  }
}

test "a log that only grows isn't refused, though several cores are reading it" (turns: [Turn; 3])
    with Fs, Disk, FileInfo, FileControl = FakeDisk.new() {
  steps = turns.map(turn => Step { turn, change: :append(log_at([9])) })
  with Turns = Plan { steps } {
    simulate(only: [], () => {
      expect load_on(4, [1, 2, 3, 4, 5, 6]) == [1, 2, 3, 4, 5, 6, 9, 9, 9]
    })
  }
}

fn unpacked(reads: Reads, bucket: [Read]) -> List<(Int, Int, Int, Int)> {
  var out = List<(Int, Int, Int, Int)>()
  for read in bucket {
    out.push(
      (key.time_of(read.key), key.bib_of(read.key), reads.log_of(read).checkpoint, read.line)
    )
  }

  out
}
