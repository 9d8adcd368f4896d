import system { FakeDisk }

with Fs, Disk, FileInfo, FileControl = FakeDisk.new()

const names: [Str; 3] = ["a", "b", "c"]

test "pieces are arranged in order, whichever comes first" (unsorted: List<u8>) {
  var layout = Layout {}, text = List<u8>()
  for number in unsorted.sorted_indexes((a, b) => a < b) {
    var piece = Sheet.new()
    piece.number(number)
    for (at, ready) in layout.arrange(number, piece) {
      expect at == text.size
      text.extend(ready.bytes())
    }
  }

  expect text.utf8() == List.filled_by(unsorted.size, n => "{n},").join("")
}

test "with several cores and a failing disk, each file is the old one or the whole new one" {
  io.make_folders("out")
  for name in names { io.save("out/{name}", "old") }
  folder = io.Folder.open_to_edit("out")
  var is_saved = true
  simulate(() => {
    with_drafts(folder, names, drafts => {
      _ = write_jobs(drafts, 5, 0, (edit _, job, edit sheets) => {
        for edit piece in sheets { piece.number(job) }
        job
      })

      commit_all(drafts)
    }) catch _ {
      is_saved = false
    }
  })

  for name in names {
    text = io.read_text("out/{name}")
    expect text == "0,1,2,3,4," or (text == "old" and not is_saved)
  }
}
