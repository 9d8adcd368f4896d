// Shows each read as LINE=TIME/BIB, and then each bad line as LINE=VERDICT.
fn shown(bytes: [u8]) -> Text {
  stream = parse(bytes, 5)
  var parts = List<Text>()
  for i, read in stream.keys {
    parts.push("{stream.lines[i]}={key.time_of(read)}/{key.bib_of(read)}")
  }

  for bad in stream.bad_lines { parts.push("{bad.line}={bad.verdict.name}") }
  parts.join(" ")
}

test shown {
  ""                               => ""
  "\n# nothing yet"                => ""
  "\u{feff}0:00:01,7\r\n\r\n 0:00:02.5 , 8 \n" => "1=1000/7 3=2500/8"
  "0:00:02,7\n0:00:01,9\n0:00:01,8\n0:00:01,8\n" => "3=1000/8 4=1000/8 2=1000/9 1=2000/7"
  "0:00:01\n0:00:01,\n0:00:01,7,8\n0:00:01,7\n" => "4=1000/7 1=unreadable 2=unreadable 3=unreadable"
  "48:00:00,7\n0:00:01,10000000\n" => "1=unreadable 2=unreadable"
  "0:00:01,1042\n0:00:02,10"       => "1=1000/1042 2=cut_off"
}

expect shown([0xff, 0, '\n']) == "1=unreadable"

table Piece | text: Str {
  early     | "0:00:01,7\n"
  late      | "0:00:02.5,3\n"
  unended   | "0:00:03,4"
  newline   | "\n"
  comment   | "#"
  space     | " "
  junk      | "é,"
}

test "every line that's a read is accounted for once" (pieces: List<Piece>, log: LogNumber) {
  text = pieces.map(piece => piece.text).join("")
  var reads = List<Int>()
  for index, line in text.lines() {
    if not line.is_blank() and not line.trim().starts_with("#") { reads.push(index + 1) }
  }

  stream = parse(text, log)
  var accounted_for = List<Int>()
  for line in stream.lines { accounted_for.push(line) }
  for bad in stream.bad_lines { accounted_for.push(bad.line) }
  expect accounted_for.sorted() == reads
  expect stream.keys.is_sorted() and stream.keys.size == stream.lines.size
  expect stream.keys.all(read => key.log_of(read) == log)
}
