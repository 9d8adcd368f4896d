// Writes CSV a word at a time, just as `csv.Writer.for_people` would. The rare row that has a cell
// to quote or escape is handed to that Writer.
import csv { Writer }
import ./clock
import ./pool { Pool }

// A cell is stored in whole words, which may run this far past its start.
const reach = 32

// Stands in for a cell that's held back for the Writer. UTF-8 never has this byte.
const placeholder = 0xff

// The text is `buffer[..size]`. Each cell is followed by a comma, until the row ends.
pub type Sheet { buffer: List<u8> = [], size: Size = 0, row_start: Size = 0, held: List<Text> = [] }

pub fn Sheet.new() -> Sheet { Sheet {} }
pub fn Sheet.bytes(self) -> [u8] { @buffer[..@size] }

// Keeps the memory, for more rows.
pub fn Sheet.emptied(take self) -> Sheet { Sheet { buffer: take @buffer } }

// Lets `fill` store up to `most` bytes of cells itself. It returns how many it means to keep.
pub inline fn Sheet.cells(edit self, most: Size, fill: fn(edit [u8]) -> Size) {
  @make_room(most)
  @size += fill(edit @buffer[@size..@size + most])
}

// The same for whole rows, with their line endings.
pub inline fn Sheet.rows(edit self, most: Size, fill: fn(edit [u8]) -> Size) {
  @cells(most, fill)
  @row_start = @size
}

inline fn Sheet.make_room(edit self, room: Size) {
  if @size + room > @buffer.size { @buffer.grow_to(@size + room + min(@size, 1 << 16), 0) }
}

pub inline fn Sheet.blank(edit self) {
  @make_room(1)
  @buffer[@size] = ','
  @size += 1
}

pub fn Sheet.text(edit self, cell: Str) {
  if pool.is_plain(cell) { @verbatim(cell) } else { @hold(cell) }
}

pub inline fn Sheet.pooled(edit self, texts: Pool, at: Size) {
  size = Int(texts.bytes[at])
  if size < reach and at + reach < texts.bytes.size {
    @make_room(reach)
    edit cell = @buffer[@size..@size + reach]
    cell.copy_from(texts.bytes[at + 1..at + 1 + reach])
    cell[size] = ','
    @size += size + 1
  } else {
    @pooled_slowly(texts, at)
  }
}

fn Sheet.pooled_slowly(edit self, texts: Pool, at: Size) {
  if texts.is_verbatim(at) { @verbatim(texts.text(at)) } else { @hold(texts.text(at)) }
}

// Returns a pool of these texts and where each is. None is too near the end to be copied quickly.
pub fn labels(texts: [Text]) -> Labels {
  var all = Pool.new(), offsets = List<Size>()
  for text in texts { offsets.push(all.add(text)) }
  _ = all.add(" ".repeat(reach))
  Labels { all, offsets }
}

// Returns a cell as it's written when it's the only one that might need quotes.
pub fn escaped(text: Str) -> Text {
  var out = Writer.for_people(',', line_ending: :lf)
  out.write_cell(text)
  out.take_text().trim_suffix("\n")
}

// The texts that a column chooses among, by number.
pub type Labels { all: Pool, offsets: List<Size> }

pub inline fn Sheet.label(edit self, choices: Labels, number: Int) {
  @pooled(choices.all, choices.offsets[number])
}

pub fn Sheet.verbatim(edit self, cell: [u8]) {
  @make_room(cell.size)
  @buffer[@size..@size + cell.size].copy_from(cell)
  @size += cell.size
  @blank()
}

fn Sheet.hold(edit self, cell: Str) {
  @held.push(cell)
  @verbatim([placeholder])
}

const four_digits: List<u32> = List.filled_by(10_000, n => n.zero_pad(4).bytes.load_le32(0))

// The digits of such a number fit in one word.
pub type ShortNumber = Int where 0 <= it < 100_000_000
type DigitCount = Int where 1 <= it <= 8

pub inline fn digits_of(n: ShortNumber) -> (u64, DigitCount) {
  digits = u64(four_digits[n / 10_000]) | (u64(four_digits[n % 10_000]) << 32)
  zeros = ((digits & 0x0f0f_0f0f_0f0f_0f0f) | (1 << 56)).trailing_zeros() >> 3
  (digits >> (8 * zeros), 8 - zeros)
}

pub inline fn Sheet.number(edit self, n: Size) {
  short = ShortNumber.of(n) else return @verbatim("{n}")
  (digits, count) = digits_of(short)
  @make_room(reach)
  edit cell = @buffer[@size..@size + reach]
  cell.store_le64(0, digits)
  cell[count] = ','
  @size += count + 1
}

// The parts of "HH:MM:SS" and ".mmm,", each where it goes in a word.
const minutes: List<u64> = List.filled_by(6000, n => word(clock.text(n * 60_000)[..6]))
const seconds: List<u64> = List.filled_by(60, n => word(n.zero_pad(2)) << 48)
const milliseconds: List<u64> = List.filled_by(1000, n => word(".{n.zero_pad(3)},"))

fn word(text: [u8]) -> u64 { text.load_le64_padded() }

// A time of under 100 hours takes `time_size` bytes with its comma.
pub type ShortTime = Int where 0 <= it < 6000 * 60_000
pub const time_size = 13

pub inline fn store_time(edit cell: [u8], ms: ShortTime) {
  require cell.size >= 16

  (minute, rest) = (ms / 60_000, ms % 60_000)
  cell.store_le64(0, minutes[minute] | seconds[rest / 1000])
  cell.store_le64(8, milliseconds[rest % 1000])
}

pub inline fn Sheet.time(edit self, ms: Size) {
  short = ShortTime.of(ms) else return @verbatim(clock.text(ms))
  @make_room(reach)
  store_time(edit @buffer[@size..@size + reach], short)
  @size += time_size
}

pub inline fn Sheet.number_or_blank(edit self, value: Size?) {
  if value is some(n) { @number(n) } else { @blank() }
}

pub inline fn Sheet.time_or_blank(edit self, value: Size?) {
  if value is some(ms) { @time(ms) } else { @blank() }
}

// A Writer that's given a whole row may quote all of it. One that's given a cell at a time only
// quotes from the first cell that needs it. Both read back the same. overall.csv, age-groups.csv
// and teams.csv were first written a row at a time, and the others a cell at a time, and each keeps
// its way only so that its bytes don't change.
pub type Quoting = whole_row | by_cell

pub inline fn Sheet.end_row(edit self, quoting: Quoting) {
  if not @held.is_empty() { @rewrite_row(quoting) }
  @buffer[@size - 1] = '\n'
  @row_start = @size
}

fn Sheet.rewrite_row(edit self, quoting: Quoting) {
  var cells = List<Text>(), out = Writer.for_people(',', line_ending: :lf)
  for cell in @buffer[@row_start..@size - 1].split(',') {
    cells.push(if cell.utf8() is some(text) { text } else { @held.remove(0) })
  }

  match quoting {
    :whole_row => out.write_row(cells)
    :by_cell => for cell in cells { out.write_cell(cell) }
  }

  @size = @row_start
  @verbatim(out.take_text().trim_suffix("\n"))
}

pub fn Sheet.header(edit self, names: Str) {
  @verbatim(names)
  @end_row(:by_cell)
}
