test "texts read back as they were added" (texts: List<Text>) {
  all = texts + ["", "Ann", "x".repeat(31), "x".repeat(254), "x".repeat(255), "=".repeat(300)]
  var pool = Pool.new(), places = List<Size>()
  for text in all {
    line = "<{text}{">".repeat(text.size % 2 * 40)}"
    places.push(pool.add_part(line, 1, 1 + text.size))
  }

  for i, text in all {
    expect pool.text(places[i]) == text
    expect pool.is_verbatim(places[i]) == is_left_alone(text)
  }
}

test "a Writer leaves every ordinary character alone, wherever it is in a cell" {
  for code in 0..0x900 {
    c = Char.of(u32(code)) else panic("it's below the surrogates")
    for cell in ["{c}", "{c}a", "a{c}", "a {c}a", "a{c} a", "I{c}", "1{c}1"] {
      expect is_plain(cell) == is_left_alone(cell)
    }
  }
}

test is_plain {
  "Zoë O'Neill" => true
  "Jean-Luc"    => true
  "Ng, Mei"     => false
  "=1+1"        => false
  "Al -1"       => false
}
