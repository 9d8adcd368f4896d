// Saves several files at once, from pieces that the cores make in any order.
import file_changes { Writer }
import io
import ./sheet { Sheet }
import ./spread

// Each operation's first argument picks the file.
pub port Files {
  // Takes the file's piece with this number, counting from 0, and returns an empty sheet to fill.
  put(file: Int, number: Size, take piece: Sheet) -> Sheet fails io.Error
  finish(file: Int) -> Writer
}

// `early` has the pieces that are waiting for one before them.
locked type OpenFile {
  writer: Writer,
  next: Size = 0,
  early: Map<Size, Sheet> = Map(),
  spare: List<Sheet> = [],
}

OpenFile is Files {
  fn put(edit self, _file: Int, number: Size, take piece: Sheet) -> Sheet fails io.Error {
    @early[number] = piece
    while @early.swap_remove(@next) is some(ready) {
      @writer.add(ready.bytes())
      @next += 1
      @spare.push(ready.emptied())
    }

    @spare.pop() else Sheet.new()
  }

  fn finish(edit self, _file: Int) -> Writer {
    if not @early.is_empty() { panic("a piece never came") }
    @writer.take()
  }
}

// Replaces three files, each whole, if `fill` succeeds. It's given a Writer for each.
pub fn save_three<E>(
  folder: Path,
  names: [Str; 3],
  fill: fn(edit List<Writer>) fails E | io.Error,
) {
  file_changes.save_by_writer("{folder}/{names[0]}", (edit first) => {
    file_changes.save_by_writer("{folder}/{names[1]}", (edit second) => {
      file_changes.save_by_writer("{folder}/{names[2]}", (edit third) => {
        var writers: List<Writer> = [first.take(), second.take(), third.take()]
        fill(edit writers)
        third = writers.remove(2)
        second = writers.remove(1)
        first = writers.remove(0)
      })
    })
  })
}

// Runs `count` jobs on the cores. Each fills a sheet for each file, which are written in the jobs'
// order. Returns the jobs' results.
pub fn write_jobs<S: Copy + Owned, R: Copy + Owned>(
  edit writers: List<Writer>,
  count: Size,
  scratch: S,
  job: pure fn(edit S, Size, edit [Sheet]) -> R,
) -> List<R> {
  file_count = writers.size
  var files = List<OpenFile>()
  for writer in take writers.take() { files.push(OpenFile { writer }) }
  with Files = take files {
    sheets = List.filled(file_count, Sheet.new())
    results = spread.map(count, (scratch, sheets), (edit own, number) => {
      result = job(edit own.0, number, edit own.1)
      for file, edit piece in own.1 {
        piece = Files.put(file, number, replace(edit piece, Sheet.new()))
      }

      result
    })

    for file in 0..file_count { writers.push(Files.finish(file)) }
    results
  }
}
