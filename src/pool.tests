test "texts read back as they were added" (texts: List<Text>) {
  all = texts + ["", "x".repeat(254), "x".repeat(255), "=".repeat(300)]
  var pool = Pool.new(), places = List<Size>()
  for text in all { places.push(pool.add(text)) }
  for i, text in all {
    expect pool.text(places[i]) == text
    expect pool.is_verbatim(places[i]) == is_left_alone(text)
  }
}

test "a Writer leaves every ordinary character alone, wherever it is in a cell" {
  for code in 0..0x900 {
    c = Char.of(u32(code)) else panic("it's below the surrogates")
    for cell in ["{c}", "{c}a", "a{c}", "a {c}a", "a{c} a", "I{c}", "1{c}1"] {
      expect not is_ordinary(cell) or is_left_alone(cell)
    }
  }
}

test is_plain {
  "Zoë O'Neill" => true
  "Jean-Luc"    => true
  "Ng, Mei"     => false
  "=1+1"        => false
  "Al -1"       => false
}
