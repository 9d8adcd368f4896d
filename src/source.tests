import system { FakeDisk }

with Fs, Disk, FileInfo, FileControl = FakeDisk.new()

table Part | text: Str {
  newline  | "\n"
  letter   | "a"
  mark     | "\u{feff}"
  long     | "x"
}

test "the pieces are whole lines, and together are the whole file" (parts: List<Part>, size: u8) {
  text = parts.map(part => part.text.repeat(if part is :long { 300 } else { 1 })).join("")
  io.save("file", text)
  step = 1 + size % 16
  for file in [open("file"), :in_memory(copy text.bytes)] {
    var piece = Piece.new(), joined = List<u8>()
    for from in 0..file.size() by step {
      file.read(from, from + step, edit piece)
      expect piece.lines().is_empty() or joined.is_empty() or joined.ends_with("\n")
      expect piece.bytes.size >= piece.end + margin
      joined.extend(piece.lines())
    }

    expect joined.utf8() == text.trim_prefix("\u{feff}")
    expect file.recheck() is :unchanged
  }
}

test "a file that changes after it's opened gives what it holds now, and says if it shrank" {
  io.save("file", "one\ntwo\n")
  file = open("file")
  now = each("", "one\ntwo\nthree\n")
  io.save("file", now)
  var piece = Piece.new()
  file.read(4, 8, edit piece)
  bytes = copy now.bytes
  expect file.recheck() == if now == "" { :shrunk(bytes) } else { :changed(bytes) }
}
