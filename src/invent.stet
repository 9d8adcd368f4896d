// Makes up a half marathon, with the troubles that a real one has.
import parallel
import random { Rng }
import ./clock { Time }
import ./key { Bib }

// The bibs just above the entered ones are used for strangers' chips.
const stranger_bibs = 1000
const max_runners = key.max_bib - stranger_bibs

pub type RunnerCount = Int where 0 <= it <= max_runners

// A name may begin with logs/.
pub data File { name: Text, text: Text }

// `true_times` has how long each runner really took, if they finished, to test the results against.
pub data Invention { files: List<File>, true_times: List<Size?> }

table Mat | label: Str | metres: Int {
  start   | "start"    | 0
  km5     | "5k"       | 5000
  km10    | "10k"      | 10_000
  km15    | "15k"      | 15_000
  km20    | "20k"      | 20_000
  finish  | "finish"   | 21_098
}

// Each mat has a reader for each lane, and their logs are far from equal in length.
table Lane | share: F64 {
  centre   | 0.62
  left     | 0.3
  right    | 0.08
  spare    | 0.0
}

const lane_shares: List<F64> = Lane.all.map(lane => lane.share)
const wave_count = 12
const minute = 60_000

const given_names: List<Text> = [
  "Ada", "Ben", "Cam", "Dev", "Eli", "Finn", "Gil", "Hana", "Ines", "Jo", "Kit", "Luca", "Mei",
  "Noor", "Omar", "Pat", "Quinn", "Ravi", "Sam", "Tam", "Uma", "Val", "Wen", "Yuki", "Zoë",
]

const family_names: List<Text> = [
  "Adeyemi", "Byrne", "Chen", "Diaz", "Evans", "Fischer", "García", "Haddad", "Ito", "Jensen",
  "Kovač", "Lind", "Moreau", "Novák", "O'Neill", "Patel", "Rossi", "Silva", "Tran", "Walker",
]

// `logs` has a list of keys for each lane of each mat.
type Race {
  rng: Rng,
  runners: RunnerCount,
  entries: Text = "bib,name,gender,age,wave,team\n",
  corrections: Text = "",
  logs: List<List<Int>>,
}

pub fn invent(runners: RunnerCount, seed: Int) -> Invention {
  logs = List.filled(Mat.all.size * Lane.all.size, List<Int>())
  var race = Race { rng: random.new(seed), runners, logs }, true_times = List<Size?>()
  for bib in 1..=runners { true_times.push(race.add_runner(bib)) }

  var files = parallel.filled_by(race.logs.size, log => log_file(log, race.logs[log]))
  files.push(File { name: "course.txt", text: course_text() })
  files.push(File { name: "entries.csv", text: take race.entries })
  files.push(File { name: "corrections.txt", text: take race.corrections })
  Invention { files, true_times }
}

fn gun(wave: Int) -> Time { 8 * 60 * minute + wave * 10 * minute }

fn course_text() -> Text {
  var text = ""
  for mat in Mat.all { text.add("checkpoint {mat.label} {mat.metres}\n") }
  for wave in 0..wave_count { text.add("wave W{wave + 1} {clock.text(gun(wave))}\n") }
  text + "may-miss 1\n"
}

fn Race.add_runner(edit self, bib: Bib) -> Size? {
  // Faster runners get earlier waves. The pace is in milliseconds for each kilometre.
  wave = @rng.below(wave_count)
  pace = 175_000 + 18_000 * wave + @rng.below(120_000) + @rng.below(120_000)
  @add_entry(bib, wave)
  if @rng.chance(0.03) { return none }

  went_early = wave > 0 and @rng.chance(0.001)
  start = gun(wave - Int(went_early)) + @rng.below(8 * minute)
  if @rng.chance(0.02) {
    @add_reads(:start, bib, gun(0) - @rng.between(1, 30) * minute)
  }

  if @rng.chance(0.005) { @add_reads(:finish, bib, start + @rng.between(1, minute)) }

  last_mat = if @rng.chance(0.02) { @rng.below(Mat.all.size - 1) } else { Int(Mat.finish) }
  var time = start, metres = 0, was_read = false
  for mat in Mat.all[..=last_mat] {
    time += (mat.metres - metres) * (pace + @rng.below(20_000)) / 1000
    metres = mat.metres

    // Nothing could expose someone who went early if the start mat missed them too.
    was_read = @rng.chance(0.995) or (went_early and mat is :start)
    if was_read { @add_reads(mat, bib, time) }
    if @rng.chance(0.001) {
      @add_reads(mat, @runners + @rng.between(1, stranger_bibs), time)
    }
  }

  if last_mat != Int(Mat.finish) { return none }
  if not was_read and @rng.chance(0.5) {
    @corrections.add("time {bib} finish {clock.text(time)} seen on the finish video\n")
  }

  if @rng.chance(0.0005) { @corrections.add("penalty {bib} 60 took outside help\n") }
  if @rng.chance(0.0002) {
    @corrections.add("disqualify {bib} wore someone else's bib\n")
  }

  time - start
}

fn Race.add_entry(edit self, bib: Bib, wave: Int) {
  given = given_names[@rng.below(given_names.size)]
  family = family_names[@rng.below(family_names.size)]
  gender = if @rng.chance(0.01) { "X" } else if @rng.chance(0.5) { "F" } else { "M" }
  age = 16 + @rng.below(25) + @rng.below(1 + @rng.below(45))
  team = if @rng.chance(0.3) { "Club {1 + @rng.below(1 + @runners / 40)}" } else { "" }
  @entries.add("{bib},{given} {family},{gender},{age},W{wave + 1},{team}\n")
}

// A chip is read a few times as it crosses a mat.
fn Race.add_reads(edit self, mat: Mat, bib: Bib, time: Time) {
  var read_at = time
  for _ in 0..@rng.between(1, 4) {
    lane = @rng.weighted(lane_shares) else panic("some lanes have a share")
    @logs[Int(mat) * Lane.all.size + lane].push(key.pack(read_at, bib, 0))
    read_at += @rng.below(300)
  }
}

fn log_file(log: Size, keys: [Int]) -> File {
  var text = ""
  for i, read in keys.sorted() {
    clock.add(edit text, key.time_of(read))
    text.add(",{key.bib_of(read)}\n")
    if i % 100_000 == 99 { text.add("ANTENNA RESET\n") }
  }

  (mat, lane) = (Mat.all[log / Lane.all.size], Lane.all[log % Lane.all.size])
  File { name: "logs/{mat.label}.{lane.name}.log", text }
}
