import system { FakeDisk }

with Fs, Disk, FileInfo, FileControl = FakeDisk.new()

const names: [Str; 3] = ["a", "b", "c"]

test "pieces are written in order, whichever comes first" (unsorted: List<u8>) {
  numbers = unsorted.sorted_indexes((a, b) => a < b)
  file_changes.save_by_writer("file", (edit writer) => {
    var file = OpenFile { writer: writer.take() }
    for number in numbers {
      var piece = Sheet.new()
      piece.number(number)
      expect file.put(0, number, piece).bytes().is_empty()
    }

    writer = file.finish(0)
  })

  expect io.read_text("file") == List.filled_by(numbers.size, n => "{n},").join("")
}

test "with several cores and a failing disk, each file is the old one or the whole new one" {
  io.make_folders("out")
  for name in names { io.save("out/{name}", "old") }
  var is_saved = true
  simulate(() => {
    save_three("out", names, (edit writers) => {
      _ = write_jobs(edit writers, 5, 0, (edit _, job, edit sheets) => {
        for edit piece in sheets { piece.number(job) }
        job
      })
    }) catch _ {
      is_saved = false
    }
  })

  for name in names {
    text = io.read_text("out/{name}")
    expect text == "0,1,2,3,4," or (text == "old" and not is_saved)
  }
}
