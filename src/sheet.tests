import ./plain

type Cell = blank | text(Text) | pooled(Text) | number(Size) | time(Size) | short_time(clock.Time)

fn Sheet.add(edit self, cell: Cell) -> Text {
  match cell {
    :blank => @blank()
    :text(text) => @text(text)
    :pooled(text) => @label(labels([text]), 0)
    :number(n) => @number(n)
    :time(ms) => @time(ms)
    :short_time(ms) => @time(ms)
  }

  match cell {
    :blank => ""
    :text(text) | :pooled(text) => text
    :number(n) => "{n}"
    :time(ms) => clock.text(ms)
    :short_time(ms) => clock.text(ms)
  }
}

// Every report's rows begin with a number or a blank, and have several cells.
fn expect_as_written(rows: [List<Cell>], quoting: Quoting) {
  var sheet = Sheet.new(), expected = ""
  for i, row in rows {
    var texts = [sheet.add(if i % 2 == 0 { :blank } else { :number(i) }), sheet.add(:blank)].list()
    for cell in row { texts.push(sheet.add(cell)) }
    sheet.end_row(quoting)
    expected.add(if quoting is :whole_row { plain.row(texts) } else { plain.cells(texts) })
  }

  expect sheet.bytes().utf8() == expected
}

test "any rows are written as a Writer writes them" (rows: List<List<Cell>>, quoting: Quoting) {
  expect_as_written(rows, quoting)
}

test "awkward neighbors are written as a Writer writes them" {
  texts: List<Text> = [
    "",
    "F70+",
    "a-",
    "a,b",
    "=1",
    "-5",
    "a@b",
    "é",
    "\"",
    "a\nb",
    "x".repeat(32),
  ]
  var rows = List<List<Cell>>()
  for a in texts {
    for b in texts { rows.push([:pooled(a), :text(b), :number(7)]) }
  }

  expect_as_written(rows, each(Quoting.all))
}

test "numbers and times are right on both sides of each change in their width" {
  for digits in 0..12 {
    expect_as_written([[:number(10.pow(digits) - 1), :number(10.pow(digits))]], :by_cell)
  }

  expect_as_written([[:time(0), :time(359_999_999), :time(360_000_000)]], :by_cell)
}
