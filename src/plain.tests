// A slow and plain model of `results`, from an event's files to what's published.
import csv { Writer }
import ./clock
import ./corrections { Ruling }
import ./course { Course, Sighting }
import ./entries
import ./invent { File }
import ./run { Run, Status }
import ./verdict { Verdict }

// The fields are in the order that reads are sorted by.
pub data Read { time: clock.Time, bib: Int, log: Text, line: Int }
pub data Lines { reads: List<Read>, bad: List<(Int, Verdict)> }

Read is Ordered

pub fn parse_log(log: Str, bytes: [u8]) -> Lines {
  var reads = List<Read>(), bad = List<(Int, Verdict)>()
  lines = (bytes.strip_prefix("\u{feff}") else bytes).split('\n').list()
  for index, whole_line in lines {
    text = whole_line.trim()
    if text.is_empty() or (text[0] == '#' and not text.has('\r')) { continue }
    if index == lines.size - 1 {
      bad.push((index + 1, :cut_off))
    } else if text.cut(',') is (left, some(right))
        and clock.parse(left.trim()) is some(time)
        and right.trim().parse_digits(10) is some(bib)
        and bib <= 9_999_999 {
      reads.push(Read { time, bib, log, line: index + 1 })
    } else {
      bad.push((index + 1, :unreadable))
    }
  }

  Lines { reads, bad }
}

pub fn is_refused(log: [u8]) -> Bool {
  lines = parse_log("", log)
  has_inner_cr =
    (log.strip_prefix("\u{feff}") else log).split('\n').any(line => line.trim().has('\r'))
  last = (log.strip_prefix("\u{feff}") else log).split('\n').last() else []
  is_destroyed = lines.bad.any(bad => bad.1 is :cut_off)
    and last.any(byte => not "0123456789:., \t\r\u{c}".bytes.has(byte))
  lines.reads.is_empty()
    and (has_inner_cr or is_destroyed or lines.bad.any(bad => bad.1 is :unreadable))
}

// Returns the name of the log that stops the run, if one does.
pub fn first_refused(files: [File]) -> Text? {
  logs = files.filter(file => file.name.starts_with("logs/") and is_refused(file.text))
  logs.map(file => Text(file.name.trim_prefix("logs/"))).min()
}

// What a log that may have no read is made of.
pub table Scrap | text: Str {
  good          | "09:19:00.000,1\n"
  unknown_bib   | "9:19:00,404\r\n"
  swapped       | "1,09:19:00.000\n"
  unended       | "09:19:00.000,1"
  comment       | "# a mat"
  lf            | "\n"
  cr            | "\r"
  space         | " "
  zero          | "\u{0}"
  json          | `{"bib":1}`
  order_mark    | "\u{feff}"
}

pub type Scraps = List<Scrap> where it.size <= 5

pub fn log_of(scraps: [Scrap]) -> Text { scraps.map(scrap => scrap.text).join("") }

data Runner {
  bib: Int,
  name: Text,
  gender: Text,
  age: Int?,
  group: Text,
  wave: course.Wave,
  team: Text,
  reads: List<Read>,
  run: Run,
}

pub fn text_of(files: [File], name: Str) -> Text {
  (files.first_where(file => file.name == name) else panic("it's there")).text
}

// The words after the first, of each correction that begins with `kind`.
fn statements(files: [File], kind: Str) -> List<List<Text>> {
  text_of(files, "corrections.txt")
    .lines()
    .filter_map(line => (try line.strip_prefix("{kind} ")).words().map(word => Text(word)))
}

// Edits the logs to hold the right times and bibs, and drops the `clock` and `chip` lines.
pub fn with_right_logs(files: [File]) -> List<File> {
  chips = statements(files, "chip")
  var edited = copy files
  for edit file in edited {
    var lines = file.text.split('\n').map(line => Text(line))
    if file.name == "corrections.txt" {
      lines.retain(line => not line.starts_with("clock ") and not line.starts_with("chip "))
    } else if file.name.strip_prefix("logs/") is some(log) {
      shift = shift_of(files, log)
      for read in parse_log(log, file.text).reads {
        chip = chips.first_where(words => words[0].to_int() == read.bib)
        bib = if chip is some(words) { words[1] } else { "{read.bib}" }
        right = read.time + shift
        lines[read.line - 1] = "{if right < 0 { "-" } else { "" }}{clock.text(right.abs())},{bib}"
      }
    }

    file.text = lines.join("\n")
  }

  edited
}

// Returns the line and log of the first `clock` that parts a log from a copy or an original, and
// the first of those by name.
pub fn first_undone_clock(files: [File]) -> (Int, Text, Text)? {
  logs = files
    .filter_map(file => File { ..file, name: try file.name.strip_prefix("logs/") })
    .sorted_by(log => log.name[..])
  for index, line in text_of(files, "corrections.txt").lines() {
    ["clock", name, ..] = line.words().list() else continue
    own = text_of(logs, name)
    for other in logs {
      if other.name.cut('.').0 == name.cut('.').0
          and shift_of(files, other.name) != shift_of(files, name)
          and (is_copy(own, other.text) or is_copy(other.text, own)) {
        return (index + 1, name, other.name)
      }
    }
  }

  none
}

fn is_copy(log: Str, original: Str) -> Bool {
  original.starts_with(log) and not parse_log("", log).reads.is_empty()
}

fn shift_of(files: [File], log: Str) -> Int {
  statements(files, "clock").sum(words => if words[0] == log { milliseconds(words[1]) } else { 0 })
}

fn milliseconds(seconds: Str) -> Int {
  (1000.0 * (seconds.to_float() else panic("it's valid"))).round().to_int() else panic("it's valid")
}

// Returns each report under its file's name, and the totals under "summary".
pub fn results(given: [File]) -> Map<Text, Text> {
  files = with_right_logs(given)
  race = course.parse(text_of(files, "course.txt"))
  var reads = List<Read>(), set_aside = List<(Text, Verdict)>(), log_count = 0
  for file in files.sorted_by(file => file.name[..]) {
    log = file.name.strip_prefix("logs/") else continue
    lines = parse_log(log, file.text)
    log_count += 1
    reads.extend(lines.reads)
    for (line, verdict) in lines.bad {
      set_aside.push(("{cells([log]).trim_suffix("\n")},{line},{verdict.name},,\n", verdict))
    }
  }

  reads.sort()
  runners = judge_all(files, race, reads).map(runner => with_credits(runner, files))
  for read in reads {
    if not runners.any(runner => runner.bib == read.bib) {
      set_aside.push(set_aside_row(read, :unknown_bib))
    }
  }

  for runner in runners {
    for i, verdict in runner.run.verdicts {
      if verdict is not :used { set_aside.push(set_aside_row(runner.reads[i], verdict)) }
    }
  }

  Map<Text, Text>.of_pairs([
    ("overall.csv", overall(race, runners)),
    ("age-groups.csv", age_groups(race, runners)),
    ("teams.csv", teams(race, runners)),
    ("splits.csv", splits(race, runners)),
    ("missed.csv", missed(race, runners)),
    ("set-aside.csv", "log,line,reason,bib,time\n" + set_aside.map(each => each.0).join("")),
    ("summary", summary(race, runners, set_aside.map(each => each.1), log_count)),
  ])
}

fn with_credits(runner: Runner, files: [File]) -> Runner {
  credit = credit_in(text_of(files, "corrections.txt").lines(), runner.bib)
  Runner {
    ..runner,
    run: Run { ..runner.run, credit, time: runner.run.time.map(ms => Size(ms - credit)) },
  }
}

fn credit_in(lines: [Str], bib: Int) -> Int {
  lines
    .filter_map(line => line.strip_prefix("credit {bib} "))
    .sum(rest => milliseconds(rest.cut(' ').0))
}

pub fn least_time(files: [File]) -> Size {
  race = course.parse(text_of(files, "course.txt"))
  race.checkpoints[race.finish()].metres * race.rules.fastest
}

// Returns the first line by which a finisher's credits have them beat the fastest pace.
pub fn first_impossible_credit(given: [File]) -> Int? {
  files = with_right_logs(given)
  race = course.parse(text_of(files, "course.txt"))
  logs = files.filter_map(file => parse_log(try file.name.strip_prefix("logs/"), file.text))
  placed = finishers(judge_all(files, race, logs.flat_map(log => log.reads)))
  least = least_time(files)
  lines = text_of(files, "corrections.txt").lines()
  for line in 1..=lines.size {
    if placed.any(runner => runner.time() - credit_in(lines[..line], runner.bib) < least) {
      return line
    }
  }

  none
}

// Deletes each credit that's refused, as the crew would.
pub fn without_impossible_credits(given: [File]) -> List<File> {
  var files = copy given
  while first_impossible_credit(files) is some(line) {
    edit file = files.first_where(each => each.name == "corrections.txt") else panic("it's there")
    var lines = file.text.lines().map(each => Text(each))
    _ = lines.remove(line - 1)
    file.text = lines.join("\n")
  }

  files
}

// The judge isn't shown the credits.
fn judge_all(files: [File], race: Course, all_reads: [Read]) -> List<Runner> {
  list = text_of(files, "entries.csv")
  entered = entries.parse(list, race)
  corrected = corrections.parse(text_of(files, "corrections.txt"), race, entered)
  outages = statements(files, "outage")
  var runners = List<Runner>(), reader = csv.named_reader(list, ',')
  while reader.next() {
    bib = column(reader, "bib").to_int() else panic("it's valid")
    (gender, age) = (column(reader, "gender").upper_ascii(), column(reader, "age").to_int())
    wave =
      race.waves.first_where(known => known.name == column(reader, "wave")) else panic("it's valid")
    reads = all_reads.filter(read => read.bib == bib)
    sightings = reads.map(read => Sighting {
      checkpoint: race.find_checkpoint(read.log.cut('.').0) else panic("it's named for one"),
      time: read.time,
    })

    rulings = corrected.of(entered.find(bib) else panic("it's entered"))
      .map(each => each.ruling)
      .filter(ruling => ruling is not :credit(_))
    excuses =
      excuses_for(run.judge(race, wave.gun, rulings, sightings), race, wave.gun, rulings, outages)
    group = age.map(years => "{gender}{race.rules.age_group_name(race.rules.age_group(years))}")
    runners.push(Runner {
      bib,
      name: column(reader, "name"),
      gender,
      age,
      group: group else "",
      wave,
      team: column(reader, "team").replace("\u{a0}", " ").trim(),
      reads,
      run: run.judge(race, wave.gun, rulings + excuses, sightings),
    })
  }

  runners.sorted_by(runner => runner.bib)
}

// What an official would have to write for this runner, in place of the outages.
fn excuses_for(
  run: Run,
  race: Course,
  gun: clock.Time,
  rulings: [Ruling],
  outages: [List<Text>],
) -> List<Ruling> {
  var times = [Sighting { checkpoint: 0, time: gun }].list(), excuses = List<Ruling>()
  for checkpoint, visit in run.visits {
    if visit.time() is some(at) { times.push(Sighting { checkpoint, time: at }) }
  }

  for words in outages {
    checkpoint = race.find_checkpoint(words[0]) else panic("it's valid")
    if run.visits[checkpoint] is not :missed or rulings.has(:void(checkpoint)) { continue }
    before = times.last_where(seen => seen.checkpoint < checkpoint) else panic("there's the gun")
    after = times.first_where(seen => seen.checkpoint > checkpoint) else continue
    (some(from), some(to)) = (clock.parse(words[1]), clock.parse(words[2])) else panic("it's valid")
    for moment in from..=to {
      passing = Sighting { checkpoint, time: moment }
      if race.is_possible(before, passing) and race.is_possible(passing, after) {
        excuses.push(:excuse(checkpoint))
        break
      }
    }
  }

  excuses
}

fn column(row: csv.Reader, name: Str) -> Text { (row.get(name) else "").trim() }

fn Runner.time(self) -> Int { @run.time else panic("only a finisher is asked") }

fn finishers(runners: [Runner]) -> List<Runner> {
  runners.filter(runner => runner.run.time is not none).sorted_by(runner => runner.time())
}

fn place(runner: Runner, runners: [Runner], is_rival: fn(Runner) -> Bool) -> Text {
  own = runner.run.time else return ""
  "{1 + runners.count(other => other.run.time is some(theirs) and theirs < own and is_rival(other))}"
}

fn group_place(runner: Runner, runners: [Runner]) -> Text {
  if runner.group == "" { "" } else { place(runner, runners, other => other.group == runner.group) }
}

fn overall(race: Course, runners: [Runner]) -> Text {
  var out = "place,bib,name,gender,age_group,wave,team,status,time,gun_time,penalty,"
    + "gender_place,group_place,credit\n"
  for runner in finishers(runners) + runners.filter(runner => runner.run.time is none) {
    run = runner.run
    finish = if run.time is none { none } else { run.visits[race.finish()].time() }
    out.add(row([
      place(runner, runners, _ => true),
      "{runner.bib}",
      runner.name,
      runner.gender,
      runner.group,
      runner.wave.name,
      runner.team,
      run.status.name,
      time(run.time),
      time(if finish is some(at) { Size.of(at - runner.wave.gun) } else { none }),
      time(if run.penalty > 0 { run.penalty } else { none }),
      place(runner, runners, other => other.gender == runner.gender),
      group_place(runner, runners),
      time(if run.credit > 0 { run.credit } else { none }),
    ]))
  }

  out
}

fn age_groups(race: Course, runners: [Runner]) -> Text {
  var out = "age_group,place,bib,name,age,time,overall_place\n"
  in_order = finishers(runners)
    .sorted_by(runner => (runner.gender[..], race.rules.age_group(runner.age else 0)))
  for runner in in_order {
    age = runner.age else continue
    out.add(row([
      runner.group,
      group_place(runner, runners),
      "{runner.bib}",
      runner.name,
      "{age}",
      time(runner.run.time),
      place(runner, runners, _ => true),
    ]))
  }

  out
}

fn teams(race: Course, runners: [Runner]) -> Text {
  var all = List<(Text, Size?, List<Runner>)>()
  for name in Set.of(runners.map(runner => runner.team)) {
    if name == "" { continue }
    var scorers = finishers(runners.filter(runner => runner.team == name))
    scorers.truncate(race.rules.team_size)
    total = Size(scorers.sum(scorer => scorer.time()))
    all.push((name, if scorers.size == race.rules.team_size { total } else { none }, scorers))
  }

  all.sort_by(team => (team.1 is none, team.1 else 0, team.0[..]))
  var out = "place,team,total,scorers,bibs\n"
  for (name, total, scorers) in all {
    team_place = total.map(own => "{1 + all.count(other => other.1 is some(sum) and sum < own)}")
    bibs = scorers.map(scorer => "{scorer.bib}").join(" ")
    out.add(row([team_place else "", name, time(total), "{scorers.size}", bibs]))
  }

  out
}

fn splits(race: Course, runners: [Runner]) -> Text {
  var out = "bib,name,status,started_at"
  for checkpoint in race.checkpoints[1..] {
    out.add(",split_{checkpoint.name},leg_{checkpoint.name}")
  }

  out.add("\n")
  for runner in runners {
    run = runner.run
    if run.status is :did_not_start { continue }
    var texts: List<Text> = ["{runner.bib}", runner.name, run.status.name, time(run.start)]
    for checkpoint in 1..run.visits.size {
      texts.extend([time(run.split(checkpoint)), time(run.leg(checkpoint))])
    }

    out.add(cells(texts))
  }

  out
}

fn missed(race: Course, runners: [Runner]) -> Text {
  var out = "bib,name,status,checkpoint,finding,last_seen,last_seen_at,next_seen,next_seen_at\n"
  for runner in runners {
    run = runner.run
    if run.visits.all(visit => visit is :not_reached) { continue }
    for checkpoint, visit in run.visits {
      if visit.time() is not none { continue }
      name = race.checkpoint(checkpoint).name
      var texts: List<Text> = ["{runner.bib}", runner.name, run.status.name, name, visit.word()]
      for seen in [run.last_seen_before(checkpoint), run.next_seen_after(checkpoint)] {
        texts.push(if seen is some(at) { race.checkpoint(at.checkpoint).name } else { "" })
        texts.push(time(seen?.time))
      }

      out.add(cells(texts))
      if visit is :not_reached { break }
    }
  }

  out
}

fn set_aside_row(read: Read, verdict: Verdict) -> (Text, Verdict) {
  log = cells([read.log]).trim_suffix("\n")
  ("{log},{read.line},{verdict.name},{read.bib},{clock.text(read.time)}\n", verdict)
}

fn summary(race: Course, runners: [Runner], set_aside: [Verdict], log_count: Int) -> Text {
  var out = "{runners.size.with_commas()} entered\n"
  for status in Status.all {
    out.add(count(runners.count(runner => runner.run.status == status), status.name))
  }

  all = runners.flat_map(runner => runner.run.verdicts.filter(verdict => verdict is :used))
    + set_aside.list()
  out.add("{all.size.with_commas()} read, from {log_count.with_noun("log", "logs")}\n")
  for verdict in Verdict.all {
    out.add(count(all.count(each => each == verdict), "{verdict.name}: {verdict.meaning}"))
  }

  out.add("Runners with no time at a checkpoint, and one further on\n")
  for index, checkpoint in race.checkpoints[..race.finish()] {
    gaps = runners.count(
      runner => runner.run.visits[index].time() is none
        and runner.run.visits[index + 1..].any(visit => visit.time() is not none)
    )
    out.add(count(gaps, checkpoint.name))
  }

  out
}

fn count(number: Int, label: Str) -> Text { "{number.with_commas().pad_start(11)}  {label}\n" }

fn time(value: Size?) -> Text { value.map(ms => clock.text(ms)) else "" }

// A Writer quotes a whole row differently from one that it's given a cell at a time.
pub fn row(texts: [Text]) -> Text {
  var out = Writer.for_people(',', line_ending: :lf)
  out.write_row(texts)
  out.take_text()
}

pub fn cells(texts: [Text]) -> Text {
  var out = Writer.for_people(',', line_ending: :lf)
  for text in texts { out.write_cell(text) }
  out.take_text()
}
