// The entry list.
import csv
import masks
import parallel
import ./course { Age, Course, max_age }
import ./input { Invalid }
import ./key { Bib }
import ./pool { Pool }
import ./source { Piece, Source }
import ./spread

pub table Gender | letter: Str {
  female         | "F"
  male           | "M"
  other          | "X"
}

// There may be millions, so each takes 16 bytes. `wave` is an index into the course's waves.
pub type Entry {
  name_and_bib: Size,
  pub readonly wave: u32,
  years: u8,
  pub readonly gender: Gender,
  pub readonly has_team: Bool,
}

const bib_bits = 24
const no_age = 255

pub fn Entry.bib(self) -> Size { @name_and_bib & ((1 << bib_bits) - 1) }
pub fn Entry.age(self) -> Age? { Age.of(@years) }

// Where the name is in the list's `texts`. The team's name, which may be blank, is the next text.
pub fn Entry.name_at(self) -> Size { @name_and_bib >> bib_bits }

// Elsewhere, a `runner` is an index into `all`, which is in order of bib.
pub type Entries {
  pub readonly all: List<Entry>,
  pub readonly texts: Pool,

  // Every read is looked up here, so it's a bit for each bib, which fits in the processor's cache.
  is_entered: List<u64>,
  runners_before: List<u32>,  // for each word of those bits
  unbroken_from: Size?,       // the first bib, if they're numbered on from there without a gap
}

pub inline fn Entries.has(self, bib: Size) -> Bool {
  if @unbroken_from is some(first) { return 0 <= bib - first < @all.size }
  @is_entered.get(bib >> 6) is some(word) and (word >> (bib & 63)) & 1 == 1
}

// Counts the runners whose bibs are lower.
pub fn Entries.count_below(self, bib: Size) -> Size {
  word = @is_entered.get(bib >> 6) else return @all.size
  @runners_before[bib >> 6] + (word & ((u64(1) << (bib & 63)) - 1)).count_ones()
}

pub fn Entries.find(self, bib: Int) -> Size? {
  if bib >= 0 and @has(bib) { @count_below(bib) } else { none }
}

pub fn Entries.at(self, runner: Size) -> read Entry {
  @all.get(runner) else panic("a runner's index comes from this list")
}

pub fn Entries.name(self, runner: Size) -> Str { @texts.text(@at(runner).name_at()) }
pub fn Entries.team(self, runner: Size) -> Str { @texts.text(@texts.after(@at(runner).name_at())) }

const columns: List<Text> = ["bib", "name", "gender", "age", "wave", "team"]

// Reads any valid list, and says what's wrong with any other.
pub fn parse(text: Str, course: Course) -> Entries {
  rows = read_rows(text, course) catch csv.ParseError(e) {
    fail Invalid { line: e.line, message: "{e.kind.message()}" }
  }

  join([rows]) else panic("a repeated bib was refused")
}

fn read_rows(text: Str, course: Course) -> Rows {
  var reader = csv.named_reader(text, ','), rows = Rows {}, bibs = Set<Int>()
  layout = Layout.new(reader.names, course)
  while reader.next() {
    line = reader.line
    bib = rows.add_cells(layout, reader.row) catch e { fail Invalid { ..e, line } }
    if bibs.has(bib) { fail Invalid { line, message: "bib {bib} is entered twice" } }
    bibs.add(bib)
  }

  rows
}

// Gives what `parse` does, on all cores, if the list is valid and each row is on one line.
pub fn parse_quickly(file: Source, course: Course, piece_size: Size = 1 << 18) -> Entries? {
  require piece_size > 0

  var header = Piece.new()
  file.read(0, 1, edit header)
  names = cells_of(header.lines()) else return none
  layout = Layout.new(names, course) catch _ { return none }
  named = names.filter(name => not name.is_empty())
  if Set.of(named).size < named.size { return none }

  pieces = spread.map((file.size() - 1).ceil_div(piece_size), Piece.new(), (edit piece, number) => {
    file.read(1 + number * piece_size, 1 + (number + 1) * piece_size, edit piece)
    read_lines(piece, layout)
  })

  var parts = List<Rows>()
  for rows in take pieces { parts.push(try rows) }
  join(parts)
}

fn cells_of(line: [u8]) -> List<Text>? {
  var reader = csv.reader_with_blank_lines(try line.utf8(), ',')
  has_row = reader.next() catch _ { false }
  if has_row { reader.row } else { none }
}

simd fn read_lines(piece: Piece, layout: Layout) -> Rows? {
  if piece.lines().utf8() is none { return none }
  bytes = piece.bytes[..]
  var rows = Rows {}, at = piece.start

  var marks = List.filled(layout.width + 65, 0)
  while at < piece.end {
    var end = at, count = 1, quotes: u64 = 0
    marks[0] = at - 1
    loop {
      window = bytes[end..end + 64]
      ends = masks.bitmask_x64(k => (window[k] == '\n') | (window[k] == '\r'))
      size = min(masks.first_set_bit(ends), piece.end - end)
      inside = if size == 64 { ~u64(0) } else { (u64(1) << size) - 1 }
      quotes |= masks.bitmask_x64(k => window[k] == '"') & inside
      var commas = masks.bitmask_x64(k => window[k] == ',') & inside
      while commas != 0 and count <= layout.width {
        marks[count] = end + masks.first_set_bit(commas)
        count += 1
        commas = masks.clear_first_set_bit(commas)
      }

      end += size
      if size < 64 { break }
    }

    marks[count] = end
    var next = min(end + 1, piece.end)
    if end < piece.end and bytes[end] == '\r' {
      if next == piece.end or bytes[next] != '\n' { return none }
      next += 1
    }

    if quotes != 0 {
      if not rows.add_quoted(layout, bytes[at..end]) { return none }
    } else if end > at {
      if count != layout.width { return none }
      _ = rows.add(layout, bytes, marks) catch _ { return none }
    }

    at = next
  }

  rows
}

// `places` has where each of `columns` is among the file's `width`. `short_waves` is a quick first
// place to look, which has most waves whose names are short.
data Layout {
  width: Size,
  places: [Size; 6],
  waves: Map<List<u8>, u32>,
  short_waves: [(u64, u32); 256],
}

fn Layout.new(names: [Text], course: Course) -> Layout {
  var places = [Size(0); 6], waves = Map<List<u8>, u32>()
  for i, column in columns {
    places[i] = names.find(column) else fail Invalid { message: "there's no '{column}' column" }
  }

  var short_waves = [(u64(0), u32(0)); 256]
  for i, wave in course.waves {
    waves[copy wave.name.bytes] = u32(i)
    if short_text(wave.name + "padding!", Span { from: 0, to: wave.name.size }) is some(word) {
      short_waves[slot_of(word)] = (word, u32(i))
    }
  }

  Layout { width: names.size, places, waves, short_waves }
}

inline fn Layout.find_wave(self, bytes: [u8], name: Span) -> u32 {
  if short_text(bytes, name) is some(word) {
    (known, wave) = @short_waves[slot_of(word)]
    if known == word { return wave }
  }

  @waves.get(cell(bytes, name)) else fail Invalid {
    message: "the course has no wave called '{cell(bytes, name).utf8_lossy()}'",
  }
}

// Returns a text of one to seven bytes as a number, with the text at its top and the size below.
inline fn short_text(bytes: [u8], span: Span) -> u64? {
  size = span.to - span.from
  if not (1 <= size <= 7) { return none }
  (try bytes.le64(span.from) <<% (64 - 8 * size)) | u64(size)
}

inline fn slot_of(word: u64) -> Size { Int(((word ^ (word >> 32)) *% 0x9e37_79b9_7f4a_7c15) >> 56) }

// Some of the list, in the file's order.
data Rows { entries: List<Entry> = [], texts: Pool = Pool.new() }

fn Rows.add_quoted(edit self, layout: Layout, line: [u8]) -> Bool {
  cells = cells_of(line) else return false
  if cells.size != layout.width { return false }
  _ = @add_cells(layout, cells) catch _ { return false }
  true
}

fn Rows.add_cells(edit self, layout: Layout, cells: [Text]) -> Bib {
  var marks: List<Int> = [-1]
  for i, text in cells { marks.push(marks[i] + 1 + text.size) }
  @add(layout, cells.join(","), marks)
}

// Cell k lies between marks[k] and marks[k + 1].
inline fn Rows.add(edit self, layout: Layout, bytes: [u8], marks: [Int]) -> Bib {
  bib = number(bytes, trimmed(bytes, marks, layout.places[0]), "a bib", key.max_bib)
  letter = cell(bytes, trimmed(bytes, marks, layout.places[2]))
  gender = (if letter is [byte] { gender_of_byte[byte] } else { none })
    else fail Invalid { message: "the gender must be F, M or X, not '{letter.utf8_lossy()}'" }
  age = trimmed(bytes, marks, layout.places[3])
  years = if age.from == age.to { no_age } else { number(bytes, age, "an age", max_age) }
  wave = layout.find_wave(bytes, trimmed(bytes, marks, layout.places[4]))

  (name, team) = (trimmed(bytes, marks, layout.places[1]), trimmed(bytes, marks, layout.places[5]))
  name_at = @texts.add_part(bytes, name.from, name.to)
  _ = @texts.add_part(bytes, team.from, team.to)
  @entries.push(Entry {
    name_and_bib: (name_at << bib_bits) | bib,
    wave,
    years: u8(years),
    gender,
    has_team: team.from < team.to,
  })

  bib
}

const gender_of_byte: List<Gender?> = List.filled_by(256, byte => gender_of(u8(byte)))

fn gender_of(byte: u8) -> Gender? {
  Gender.all.first_where(known => known.letter.bytes.equals_no_case_ascii([byte]))
}

data Span { from: Size, to: Size }

inline fn cell(bytes: [u8], span: Span) -> [u8] { bytes[span.from..span.to] }

// Whether a cell is blank can't be predicted, so that has no branch of its own.
inline fn trimmed(bytes: [u8], marks: [Int], place: Size) -> Span {
  span = Span { from: marks[place] + 1, to: marks[place + 1] }
  if bytes.get(span.from) is some(first)
      and bytes.get(span.to - 1) is some(last)
      and (min(first, last) > ' ') | (span.from == span.to) {
    return span
  }

  trim(bytes, span)
}

fn trim(bytes: [u8], span: Span) -> Span {
  from = span.to - cell(bytes, span).trim_start().size
  Span { from, to: from + cell(bytes, span).trim().size }
}

inline fn number(bytes: [u8], span: Span, what: Str, high: Size) -> Size {
  if cell(bytes, span).parse_digits(10) is some(n) and n <= high { return n }
  input.number(cell(bytes, span).utf8_lossy(), what, 0, high)
}

// Returns none if a bib is entered twice.
fn join(take parts: List<Rows>) -> Entries? {
  var bounds: List<Int> = [0], pools = List<Pool>()
  for i, edit part in parts {
    bounds.push(bounds[i] + part.entries.size)
    pools.push(replace(edit part.texts, Pool.new()))
  }

  (texts, offsets) = pool.join(pools)
  nobody = Entry { name_and_bib: 0, wave: 0, years: 0, gender: :female, has_team: false }
  var all = List.filled(bounds[parts.size], nobody)
  are_sorted = parallel.map_parts(edit all, bounds, (number, edit share) => {
    for i, entry in parts[number].entries {
      share[i] = Entry { ..entry, name_and_bib: entry.name_and_bib + (offsets[number] << bib_bits) }
    }

    share.is_sorted_by(entry => entry.bib())
  })

  if are_sorted.has(false)
      or bounds.any(at => 0 < at < all.size and all[at - 1].bib() > all[at].bib()) {
    parallel.sort_by_int(edit all, entry => entry.bib())
  }

  end_bib = if all.last() is some(last) { last.bib() + 1 } else { 0 }
  var is_entered = List.filled(end_bib.ceil_div(64), u64(0))
  is_entered.parallel_chunks(1024, (first_word, edit words) => {
    from = all.partition_point(entry => entry.bib() < 64 * first_word)
    for entry in all[from..] {
      edit word = words.get((entry.bib() >> 6) - first_word) else break
      word |= u64(1) << (entry.bib() & 63)
    }
  })

  var runners_before = List<u32>(), count = 0
  for word in is_entered {
    runners_before.push(u32(count))
    count += word.count_ones()
  }

  if count < all.size { return none }
  first_bib = all.first()?.bib() else 0
  unbroken_from: Size? = if end_bib - first_bib == count { first_bib } else { none }
  Entries { all, texts, is_entered, runners_before, unbroken_from }
}
