import ./course
import ./entries

fn parse_for_two(text: Str) -> Corrections {
  race =
    course.parse("checkpoint start 0\ncheckpoint half 1000\ncheckpoint finish 2000\nwave A 1:00:00")
  parse(text, race, entries.parse("bib,name,gender,age,wave,team\n7,,F,,A,\n9,,M,,A,\n", race))
}

test "each kind of correction goes to its runner" {
  text = """
    time 9 finish 1:10:00 seen on video
    # A comment
    void 9 half the chip was in a bag
    excuse 9 half sent the wrong way
    penalty 9 30 littering
    disqualify 9 rode a bicycle
    credit 9 45 held at the crossing
    """
  corrections = parse_for_two(text)
  expect corrections.of(0).is_empty()
  expect corrections.of(1).map(correction => correction.ruling) == [
    :time(Sighting { checkpoint: 2, time: 4_200_000 }),
    :void(1),
    :excuse(1),
    :penalty(30_000),
    :disqualify,
    :credit(45_000),
  ]
  expect corrections.of(1)[4].line.number == 6
}

fn refusal(text: Str) -> Text {
  _ = parse_for_two(text) catch e { return "{e.line else 0}: {e.message}" }
  "accepted"
}

test "a correction that can't be right is refused" {
  expect refusal("disqualify 8 why") == "1: bib 8 isn't on the entry list"
  expect refusal("disqualify 7").ends_with("and then a reason")
  expect refusal("void 7 hill why") == "1: the course has no checkpoint called 'hill'"
  expect refusal("excuse 7 finish why").starts_with("1: the finish can't be excused")
  expect refusal("penalty 7 -5 why").starts_with("1: a penalty's seconds must be a whole number")
}

test "official times must be possible, in whatever order they're written" {
  expect refusal("time 7 half 1:05:00 why\ntime 7 half 1:06:00 why")
    == "2: line 1 already gives this time"
  expect refusal("time 7 finish 1:06:59 why\ntime 7 half 1:05:00 why")
    == "1: this time is too soon after the one on line 2"
  expect refusal("time 7 half 1:01:59 why") == "1: this time is too soon after the runner's wave"
  expect refusal("time 7 half 1:01:59 why\ntime 7 start 0:55:00 went early") == "accepted"
}

test "a clock is for a log's exact name, even one with spaces" {
  name = each("half.log", "half.left - Copy  (2).log", "half.é", "-5")
  repairs = parse_for_two("clock \t{name}  -1.5 was +2 before").faults.repairs()
  expect repairs.shifts.keys() == [name] and repairs.shift_of(name) == -1500
}

test "a clock that's badly formed, or is a log's second, is refused" {
  line =
    each("clock", "clock half +1", "clock half 1 why", "clock +1 why", "clock half +172800 why")
  expect refusal(line).starts_with("1: expected clock LOG SECONDS")
  expect refusal("clock start +1 why\nclock half +0 why\nclock half -2 other")
    == "3: line 2 already corrects this log's clock"
}

test "a chip goes to one other entrant, who may have several" {
  expect refusal("chip 7 9 why\nchip 9 7 why\nchip 0 7 why\nchip 9999999 7 why") == "accepted"
  expect refusal("chip 404 7").ends_with("and then a reason")
  expect refusal("chip {each("10000000", "-1", "x")} 7 why")
    .starts_with("1: a chip must be a whole")
  expect refusal("chip 7 8 why") == "1: bib 8 isn't on the entry list"
  expect refusal("chip 007 7 why") == "1: the chip and the bib are the same"
  expect refusal("chip 1 7 why\nchip 404 7 why\nchip 0404 {each(7, 9)} why")
    == "3: line 2 already says who wore this chip"
}

test "an outage is between the start and the finish, and may be brief, overlap or be repeated" {
  expect refusal(
    "outage half 1:00:00 1:00:00 why\n" + "outage half 0:00:00 2:00:00 why\n".repeat(2)
  ) == "accepted"
  expect refusal("outage {each("start", "finish")} 1:00:00 2:00:00 why")
    == "1: an outage can't be at the start or the finish"
  expect refusal("outage hill 1:00:00 2:00:00 why")
    == "1: the course has no checkpoint called 'hill'"
  expect refusal("outage half 1:00:00.001 1:00:00 why") == "1: this outage ends before it begins"
  expect refusal("outage half 1:00:00 48:00:00 why").starts_with("1: expected a time")
  expect refusal("outage half 1:00:00 2:00:00").ends_with("and then a reason")
}

table Reason | words: Str {
  plain      | "litter"
  capital    | "Litter"
  longer     | "litter again"
  joined     | "litteragain"
  reordered  | "again litter"
}

// A padded one is written with leading zeros and more white space.
data Penalty { is_for_nine: Bool, is_long: Bool, reason: Reason, is_padded: Bool }

test "penalties add up, unless one says the same as an earlier one" (penalties: List<Penalty>) {
  var text = "", meanings = List<(Int, Int, Reason)>()
  for penalty in penalties {
    (bib, seconds) = (if penalty.is_for_nine { 9 } else { 7 }, if penalty.is_long { 60 } else { 6 })
    (zeros, space) = if penalty.is_padded { ("00", " \t") } else { ("", " ") }
    line = "penalty {zeros}{bib} {zeros}{seconds} {penalty.reason.words} \n"
    text.add(line.replace(" ", space))
    meanings.push((bib, seconds, penalty.reason))
  }

  for later, meaning in meanings {
    earlier = meanings[..later].find(meaning) else continue
    expect refusal(text).starts_with("{later + 1}: line {earlier + 1} already gives this penalty")
    return
  }

  for runner, bib in [7, 9] {
    expect parse_for_two(text).adjustments_for(runner).penalty
      == meanings.sum(meaning => if meaning.0 == bib { 1000 * meaning.1 } else { 0 })
  }
}

test "a credit has a penalty's limits, and needs a reason" {
  expect refusal("credit 7 {each(1, 172_799)} why") == "accepted"
  expect refusal("credit 7 {each("0", "172800", "-5", "+5", "1.5")} why")
    .starts_with("1: a credit's seconds must be a whole number from 1 to 172799")
  expect refusal("credit 7 5").ends_with("and then a reason")
}

test "a credit only repeats a credit with the same bib, seconds and reason" {
  all = "penalty 7 5 why\ncredit 7 5 why\ncredit 9 5 why\ncredit 7 6 why\ncredit 7 5 Why\n"
  expect refusal(all + "penalty 9 5 why") == "accepted"
  expect refusal(all + "credit 07 05 \twhy").starts_with("6: line 2 already gives this credit")
}

test "a correction that means no more for being repeated is accepted" {
  line = each("void 7 half why\n", "excuse 7 half why\n", "disqualify 7 why\n")
  expect refusal(line.repeat(2)) == "accepted"
}

// Each of these starts a new line in some editor.
table Ending     | text: Str  | is_allowed: Bool {
  lf             | "\n"       | true
  cr_lf          | "\r\n"     | true
  cr             | "\r"       | false
  vertical_tab   | "\u{b}"    | false
  form_feed      | "\u{c}"    | false
  next_line      | "\u{85}"   | false
  line_mark      | "\u{2028}" | false
  paragraph_mark | "\u{2029}" | false
}

test "however the lines end, every correction counts or the file is refused" (
  lines: List<(Bool, Ending)>,
) {
  var text = ""
  for i, (is_comment, ending) in lines {
    text.add("{if is_comment { "# checked" } else { "penalty 7 1 bottle {i}" }}{ending.text}")
  }

  corrections = parse_for_two(text) catch _ {
    expect lines.any(line => not line.1.is_allowed)
    return
  }

  expect corrections.adjustments_for(0).penalty == 1000 * lines.count(line => not line.0)
}
