// The entry list.
part proofs/entries

must only panic explicitly

import csv
import masks
import parallel
import ./course { Age, Course, max_age }
import ./input { Invalid }
import ./key { Bib }
import ./pool { Pool }
import ./source { Piece, Source }
import ./spread

pub table Gender | letter: Str {
  female         | "F"
  male           | "M"
  other          | "X"
}

// There may be millions, so each takes 16 bytes. `wave` is an index into the course's waves.
pub type Entry {
  name_and_bib: u64,
  pub readonly wave: u32,
  years: u8,
  pub readonly gender: Gender,
  pub readonly has_team: Bool,
} where name_and_bib & ((1 << bib_bits) - 1) <= key.max_bib

const bib_bits = 24
const no_age = 255

pub fn Entry.bib(self) -> Bib { Int(@name_and_bib & ((1 << bib_bits) - 1)) }
pub fn Entry.age(self) -> Age? { Age.of(@years) }

// Where the name is in the list's `texts`. The team's name, which may be blank, is the next text.
pub fn Entry.name_at(self) -> Size { Int(@name_and_bib >> bib_bits) }

inline fn name_and_bib(name_at: Int, bib: Bib) -> u64 {
  claim result & ((1 << bib_bits) - 1) == bib and result >> bib_bits == name_at

  if not (0 <= name_at < 1 << (64 - bib_bits)) { panic("no list has a terabyte of names") }
  (u64(name_at) << bib_bits) | u64(bib)
}

// Elsewhere, a `runner` is an index into `all`, which is in order of bib.
pub type Entries {
  pub readonly all: List<Entry>,
  pub readonly texts: Pool,

  // Every read is looked up here, so it's a bit for each bib, which fits in the processor's cache.
  is_entered: List<u64>,
  runners_before: List<u32>,  // for each word of those bits
  unbroken_from: Size?,       // the first bib, if they're numbered on from there with none left out
}
  claim is_by_bib(@all)
  claim is_index_of(@all, @is_entered, @runners_before)
  claim if @unbroken_from is some(first) {
    every runner, entry in @all { entry.bib() == first + runner }
  }

// No bib is entered twice.
pub spec fn is_by_bib(all: [Entry]) -> Bool {
  every j in 0..all.size {
    every i in 0..j { all[i].bib() < all[j].bib() }
  }
}

pub spec fn is_among(all: [Entry], bib: Int) -> Bool { all.any(entry => entry.bib() == bib) }
pub spec fn lower_bibs(all: [Entry], bib: Int) -> Int { all.count(entry => entry.bib() < bib) }

pub inline fn Entries.has(self, bib: Size) -> Bool {
  claim result == is_among(@all, bib)

  prove if @unbroken_from is some(first) and 0 <= bib - first < @all.size {
    @all[bib - first].bib() == bib
  }

  if @unbroken_from is some(first) { return 0 <= bib - first < @all.size }
  @is_entered.get(bib >> 6) is some(word) and (word >> (bib & 63)) & 1 == 1
}

// Counts the runners whose bibs are lower.
pub fn Entries.count_below(self, bib: Size) -> Size {
  claim result == lower_bibs(@all, bib)

  proof index_counts(@all, @is_entered, @runners_before, bib)
  word = @is_entered.get(bib >> 6) else return @all.size
  @runners_before[bib >> 6] + (word & ((u64(1) << (bib & 63)) - 1)).count_ones()
}

pub fn Entries.find(self, bib: Int) -> Size? {
  claim (result is not none) == is_among(@all, bib)
  claim if result is some(runner) { runner < @all.size and @all[runner].bib() == bib }

  proof runners_below(@all, bib)
  if 0 <= bib <= key.max_bib and @has(bib) { @count_below(bib) } else { none }
}

pub fn Entries.at(self, runner: Size) -> read Entry {
  @all.get(runner) else panic("a runner's index comes from this list")
}

pub fn Entries.name(self, runner: Size) -> Str { @texts.text(@at(runner).name_at()) }
pub fn Entries.team(self, runner: Size) -> Str { @texts.text(@texts.after(@at(runner).name_at())) }

// Reads any valid list, and says what's wrong with any other.
pub fn parse(text: Str, course: Course) -> Entries {
  rows = read_rows(text, course) catch csv.ParseError(e) {
    fail Invalid { line: e.line, message: "{e.kind.message()}" }
  }

  join([rows]) else panic("a repeated bib was refused")
}

fn read_rows(text: Str, course: Course) -> Rows {
  var reader = csv.named_reader(text, ','), rows = Rows {}, bibs = Set<Int>()
  layout = Layout.new(reader.names, course)
  while reader.next() {
    line = reader.line
    if reader.row.size != layout.width { panic("the reader refuses a row of another width") }
    bib = rows.add_cells(layout, reader.row) catch e { fail Invalid { ..e, line } }
    if bibs.has(bib) { fail Invalid { line, message: "bib {bib} is entered twice" } }
    bibs.add(bib)
  }

  rows
}

// Gives what `parse` does, on all cores, if the list is valid and each row is on one line.
pub fn parse_quickly(file: Source, course: Course, piece_size: Size = 1 << 18) -> Entries? {
  require piece_size > 0

  if file.size() == 0 { return none }
  var header = Piece.new()
  file.read(0, 1, edit header)
  names = cells_of(header.lines()) else return none
  layout = Layout.new(names, course) catch _ { return none }
  named = names.filter(name => not name.is_empty())
  if Set.of(named).size < named.size { return none }

  pieces = spread.map((file.size() - 1).ceil_div(piece_size), Piece.new(), (edit piece, number) => {
    from = 1 + number * piece_size
    file.read(from, from + piece_size, edit piece)
    read_lines(piece, layout)
  })

  var parts = List<Rows>()
  for rows in take pieces { parts.push(try rows) }
  join(parts)
}

fn cells_of(line: [u8]) -> List<Text>? {
  var reader = csv.reader_with_blank_lines(try line.utf8(), ',')
  has_row = reader.next() catch _ { false }
  if has_row { reader.row } else { none }
}

simd fn read_lines(piece: Piece, layout: Layout) -> Rows? {
  if piece.lines().utf8() is none { return none }
  bytes = piece.bytes[..]
  var rows = Rows {}, at = piece.start

  var marks = List.filled(layout.width + 65, 0)
  while at < piece.end {
    var end = at, count = 1, quotes: u64 = 0
    marks[0] = at - 1
    loop {
      invariant are_marks(marks, count - 1, end - 1)

      window = bytes[end..end + 64]
      ends = masks.bitmask_x64(k => (window[k] == '\n') | (window[k] == '\r'))
      size = min(masks.first_set_bit(ends), piece.end - end)
      inside = if size == 64 { ~u64(0) } else { (u64(1) << size) - 1 }
      quotes |= masks.bitmask_x64(k => window[k] == '"') & inside
      var commas = masks.bitmask_x64(k => window[k] == ',') & inside
      prove every k in 0..64 { has_bit(inside, k) == (k < size) }
      while commas != 0 and count <= layout.width {
        invariant every k in 0..64 {
          not has_bit(commas, k) or (marks[count - 1] < end + k and k < size)
        }

        marks[count] = end + masks.first_set_bit(commas)
        count += 1
        commas = masks.clear_first_set_bit(commas)
      }

      end += size
      if size < 64 { break }
    }

    marks[count] = end
    var next = min(end + 1, piece.end)
    if end < piece.end and bytes[end] == '\r' {
      if next == piece.end or bytes[next] != '\n' { return none }
      next += 1
    }

    if quotes != 0 {
      if not rows.add_quoted(layout, bytes[at..end]) { return none }
    } else if end > at {
      if count != layout.width { return none }
      _ = rows.add(layout, bytes, marks) catch _ { return none }
    }

    at = next
  }

  rows
}

// Which of a row's cells is which.
data Columns { bib: Size, name: Size, gender: Size, age: Size, wave: Size, team: Size }

fn Columns.are_within(self, width: Size) -> Bool {
  @bib < width
    and @name < width
    and @gender < width
    and @age < width
    and @wave < width
    and @team < width
}

fn find_column(names: [Text], name: Str) -> Size {
  claim if succeeds { result < names.size }

  names.find_where(each => each == name) else fail Invalid { message: "there's no '{name}' column" }
}

// Each row has `width` cells. `short_waves` is quick to look in first, and has most waves whose
// names are short.
data Layout {
  width: Size,
  columns: Columns,
  waves: Map<List<u8>, u32>,
  short_waves: [(u64, u32); 256],
} where columns.are_within(width)

fn Layout.new(names: [Text], course: Course) -> Layout {
  columns = Columns {
    bib: find_column(names, "bib"),
    name: find_column(names, "name"),
    gender: find_column(names, "gender"),
    age: find_column(names, "age"),
    wave: find_column(names, "wave"),
    team: find_column(names, "team"),
  }

  var waves = Map<List<u8>, u32>(), short_waves = [(u64(0), u32(0)); 256]
  for i, wave in course.waves {
    number = u32.of(i) else panic("no course has four billion waves")
    waves[copy wave.name.bytes] = number
    if short_text(wave.name + "padding!", Span { from: 0, to: wave.name.size }) is some(word) {
      short_waves[slot_of(word)] = (word, number)
    }
  }

  Layout { width: names.size, columns, waves, short_waves }
}

inline fn Layout.find_wave(self, bytes: [u8], name: Span) -> u32 {
  proved require name.is_in(bytes)

  if short_text(bytes, name) is some(word) {
    (known, wave) = @short_waves[slot_of(word)]
    if known == word { return wave }
  }

  @waves.get(cell(bytes, name)) else fail Invalid {
    message: "the course has no wave called '{cell(bytes, name).utf8_lossy()}'",
  }
}

// Returns a text of one to seven bytes as a number, with the text at its top and the size below.
inline fn short_text(bytes: [u8], span: Span) -> u64? {
  size = span.to - span.from
  if not (1 <= size <= 7) { return none }
  (try bytes.le64(span.from) <<% (64 - 8 * size)) | u64(size)
}

inline fn slot_of(word: u64) -> Size { Int(((word ^ (word >> 32)) *% 0x9e37_79b9_7f4a_7c15) >> 56) }

// Some of the list, in the file's order.
data Rows { entries: List<Entry> = [], texts: Pool = Pool.new() }

fn Rows.add_quoted(edit self, layout: Layout, line: [u8]) -> Bool {
  cells = cells_of(line) else return false
  if cells.size != layout.width { return false }
  _ = @add_cells(layout, cells) catch _ { return false }
  true
}

fn Rows.add_cells(edit self, layout: Layout, cells: [Text]) -> Bib {
  proved require cells.size == layout.width

  var bytes = List<u8>(), marks: List<Int> = [-1]
  for text in cells {
    bytes.extend(text)
    marks.push(bytes.size)
    bytes.push(',')
  }

  @add(layout, bytes, marks)
}

// Cell k lies between marks[k] and marks[k + 1], and none goes past `end`.
spec fn are_marks(marks: [Int], cell_count: Int, end: Int) -> Bool {
  0 <= cell_count < marks.size
    and (every k in 0..=cell_count { -1 <= marks[k] <= end })
    and every k in 0..cell_count { marks[k] < marks[k + 1] }
}

inline fn Rows.add(edit self, layout: Layout, bytes: [u8], marks: [Int]) -> Bib {
  proved require are_marks(marks, layout.width, bytes.size)

  bib = number(bytes, trimmed(bytes, marks, layout.columns.bib), "a bib", key.max_bib)
  letter = cell(bytes, trimmed(bytes, marks, layout.columns.gender))
  gender = (if letter is [byte] { gender_of_byte[byte] } else { none })
    else fail Invalid { message: "the gender must be F, M or X, not '{letter.utf8_lossy()}'" }
  age = trimmed(bytes, marks, layout.columns.age)
  years = if age.from == age.to { no_age } else { number(bytes, age, "an age", max_age) }
  wave = layout.find_wave(bytes, trimmed(bytes, marks, layout.columns.wave))

  name = trimmed(bytes, marks, layout.columns.name)
  team = trimmed(bytes, marks, layout.columns.team)
  name_at = @texts.add_part(bytes, name.from, name.to)
  has_team = @add_team(bytes, team)
  @entries.push(Entry {
    name_and_bib: name_and_bib(name_at, bib),
    wave,
    years: u8(years),
    gender,
    has_team,
  })

  bib
}

// Pasting leaves these, and a team's name looks the same with one as without.
const no_break_space = "\u{a0}"

// Returns false if the name is blank.
inline fn Rows.add_team(edit self, bytes: [u8], team: Span) -> Bool {
  proved require team.is_in(bytes)

  if cell(bytes, team).contains(no_break_space) {
    spaced = cell(bytes, team).replace(no_break_space, " ")
    _ = @texts.add(spaced.trim())
    return not spaced.trim().is_empty()
  }

  _ = @texts.add_part(bytes, team.from, team.to)
  team.from < team.to
}

const gender_of_byte: List<Gender?> = List.filled_by(256, byte => gender_of(u8(byte)))

fn gender_of(byte: u8) -> Gender? {
  Gender.all.first_where(known => known.letter.bytes.equals_no_case_ascii([byte]))
}

data Span { from: Size, to: Size }

spec fn Span.is_in(self, bytes: [u8]) -> Bool { @from <= @to <= bytes.size }

inline fn cell(bytes: [u8], span: Span) -> [u8] {
  proved require span.is_in(bytes)

  bytes[span.from..span.to]
}

// Whether a cell is blank can't be predicted, so that has no branch of its own.
inline fn trimmed(bytes: [u8], marks: [Int], column: Size) -> Span {
  proved require column + 1 < marks.size and -1 <= marks[column] < marks[column + 1] <= bytes.size

  claim result.is_in(bytes)

  span = Span { from: marks[column] + 1, to: marks[column + 1] }
  if bytes.get(span.from) is some(first)
      and bytes.get(span.to - 1) is some(last)
      and (min(first, last) > ' ') | (span.from == span.to) {
    return span
  }

  trim(bytes, span)
}

fn trim(bytes: [u8], span: Span) -> Span {
  proved require span.is_in(bytes)

  claim result.is_in(bytes)

  from = span.to - cell(bytes, span).trim_start().size
  Span { from, to: from + cell(bytes, span).trim().size }
}

inline fn number(bytes: [u8], span: Span, what: Str, high: Size) -> Size {
  proved require span.is_in(bytes)

  claim if succeeds { result <= high }

  if cell(bytes, span).parse_digits(10) is some(n) and n <= high { return n }
  input.number(cell(bytes, span).utf8_lossy(), what, 0, high)
}

// Returns none if a bib is entered twice.
fn join(take parts: List<Rows>) -> Entries? {
  var pools = List<Pool>()
  for edit part in parts { pools.push(replace(edit part.texts, Pool.new())) }
  (texts, offsets) = pool.join(pools)
  index(in_order_of_bib(parts, offsets), texts)
}

spec fn never_falls(all: [Entry]) -> Bool {
  every j in 0..all.size {
    every i in 0..j { all[i].bib() <= all[j].bib() }
  }
}

// `offsets` says how far each part's texts have moved.
fn in_order_of_bib(parts: [Rows], offsets: [Int]) -> List<Entry> {
  claim never_falls(result)

  var bounds: List<Size> = [0]
  for i, part in parts {
    invariant bounds.size == i + 1 and bounds[0] == 0
    invariant every k in 0..i { bounds[k + 1] == bounds[k] + parts[k].entries.size }
    invariant every bound in bounds { bound <= bounds[i] }

    bounds.push(Size.of(bounds[i] + part.entries.size) else panic("the parts are all in memory"))
  }

  nobody = Entry { name_and_bib: 0, wave: 0, years: 0, gender: :female, has_team: false }
  var all = List.filled(bounds[parts.size], nobody)
  parallel.parts(edit all, bounds, (number, edit share) => {
    moved = Size.of(offsets.get(number) else -1) else panic("each part has an offset")
    for i, entry in parts[number].entries {
      share[i] = Entry { ..entry, name_and_bib: name_and_bib(entry.name_at() + moved, entry.bib()) }
    }
  })

  if not is_in_order(all) { parallel.sort_by_int(edit all, entry => entry.bib()) }
  all
}

fn is_in_order(all: [Entry]) -> Bool {
  claim if result { never_falls(all) }

  // Each stretch ends with the next one's first entry.
  stretch = 1 << 14
  answers = parallel.filled_by(all.size / stretch + 1, k => {
    all[k * stretch..min((k + 1) * stretch + 1, all.size)].is_sorted_by(entry => entry.bib())
  })

  prove if not answers.has(false) {
    every i in 1..all.size { all[i - 1].bib() <= all[i].bib() }
  } by {
    prove every i in 1..all.size { all[i - 1].bib() <= all[i].bib() } by {
      prove answers[(i - 1) / stretch]
    }
  }

  not answers.has(false)
}

// Returns none if a bib is there twice.
fn index(take all: List<Entry>, take texts: Pool) -> Entries? {
  proved require never_falls(all)

  end_bib = if all.last() is some(last) { last.bib() + 1 } else { 0 }
  is_entered = parallel.filled_by(end_bib.ceil_div(64), word => bits_of(all, 64 * word))

  var runners_before = List<u32>(), count = 0
  for i, word in is_entered {
    invariant count == bits_before(is_entered, 64 * i) and runners_before.size == i
    invariant every k in 0..i { runners_before[k] == bits_before(is_entered, 64 * k) }

    proof bits_in_word(is_entered, i, 64)
    runners_before.push(u32(count))
    count += word.count_ones()
  }

  if count < all.size { return none }
  proof enough_bits_are_distinct(all, is_entered)
  first_bib = all.first()?.bib() else 0
  unbroken_from: Size? = if end_bib - first_bib == count { first_bib } else { none }
  proof bibs_are_apart(all)
  Entries { all, texts, is_entered, runners_before, unbroken_from }
}

// Returns a bit for each of 64 bibs.
fn bits_of(all: [Entry], first_bib: Size) -> u64 {
  proved require never_falls(all)

  claim every k in 0..64 { has_bit(result, k) == is_among(all, first_bib + k) }

  var word: u64 = 0
  for at in all.partition_point(entry => entry.bib() < first_bib)..all.size {
    invariant every k in 0..64 { has_bit(word, k) == is_among(all[..at], first_bib + k) }

    bit = all[at].bib() - first_bib
    if bit >= 64 { break }
    word |= u64(1) << bit
  }

  word
}
