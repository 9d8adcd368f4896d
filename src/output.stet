// Saves several files at once, from pieces that the cores make in any order.
import file_changes { PendingFile, SaveOptions }
import io
import system { Disk, FsError }
import tasks
import ./sheet { Sheet }
import ./spread

// A file that's written under a temporary name, and replaces the old one when it's committed.
pub type Draft { pending: read PendingFile, name: Text }

// Calls `f` with a draft of each of three files. Any that it doesn't commit are removed.
pub fn with_drafts<E>(folder: io.Folder, names: [Str], f: fn([Draft]) fails E | io.Error) {
  proved require names.size == 3

  options = SaveOptions { mode: 0o666 }
  file_changes.with_uncommitted_file_in(folder, names[0], options, first => {
    file_changes.with_uncommitted_file_in(folder, names[1], options, second => {
      file_changes.with_uncommitted_file_in(folder, names[2], options, third => {
        f([
          Draft { pending: first, name: folder.name_of(names[0]) },
          Draft { pending: second, name: folder.name_of(names[1]) },
          Draft { pending: third, name: folder.name_of(names[2]) },
        ])
      })
    })
  })
}

// Syncs each file, and puts it in place. The syncs overlap.
pub fn commit_all(drafts: [Draft]) {
  tasks.each_index(drafts.size, i => drafts[i].pending.commit())
}

fn Draft.error(self, reason: FsError) -> io.Error { io.Error { path: @name, reason } }

// Gives each piece of a file its offset, once the sizes of all those before it are known.
type Layout {
  size: Size = 0,
  next: Size = 0,
  early: Map<Size, Sheet> = Map(),
  spare: List<Sheet> = [],
}

// Takes the piece with this number, counting from 0. Returns the pieces that can now be written.
fn Layout.arrange(edit self, number: Size, take piece: Sheet) -> List<(Size, Sheet)> {
  var ready = List<(Size, Sheet)>()
  @early[number] = piece
  while @early.swap_remove(@next) is some(found) {
    at = @size
    @size += found.bytes().size
    @next += 1
    ready.push((at, found))
  }

  ready
}

// Has a Layout for each file.
type Layouts { files: List<Layout> }

fn Layouts.arrange(edit self, file: Size, number: Size, take piece: Sheet) -> List<(Size, Sheet)> {
  @files[file].arrange(number, piece)
}

// Takes back the pieces that were written, and returns an empty one.
fn Layouts.recycle(edit self, file: Size, take written: List<(Size, Sheet)>) -> Sheet {
  for (_, piece) in take written { @files[file].spare.push(piece.emptied()) }
  @files[file].spare.pop() else Sheet.new()
}

locked port Pieces = Layouts { arrange, recycle }

// Runs `count` jobs on the cores. Each fills a sheet for each draft, which are written in the jobs'
// order. Returns the jobs' results.
pub fn write_jobs<S: Copy + Owned, R: Copy + Owned>(
  drafts: [Draft],
  count: Size,
  scratch: S,
  job: pure fn(edit S, Size, edit [Sheet]) -> R,
) -> List<R> {
  var results = List<R>()
  failures = tasks.race(
    () => {
      results = run_jobs(drafts, count, scratch, job) catch e { return e }
      none
    },
    () => keep_syncing(drafts),
  )

  if (failures.1 else failures.0) is some(e) { fail e }
  results
}

fn run_jobs<S: Copy + Owned, R: Copy + Owned>(
  drafts: [Draft],
  count: Size,
  scratch: S,
  job: pure fn(edit S, Size, edit [Sheet]) -> R,
) -> List<R> {
  with Pieces = Layouts { files: List.filled(drafts.size, Layout {}) } {
    spread.map(count, (scratch, List.filled(drafts.size, Sheet.new())), (edit own, number) => {
      result = job(edit own.0, number, edit own.1)
      for file, edit piece in own.1 {
        ready = Pieces.arrange(file, number, replace(edit piece, Sheet.new()))
        for (at, each) in ready {
          drafts[file].pending.file.write_at(at, each.bytes()) catch e {
            fail drafts[file].error(e)
          }
        }

        piece = Pieces.recycle(file, ready)
      }

      _ = tasks.yield_now()
      result
    })
  }
}

// Keeps the disk busy while the cores work, so that little is left to sync at the commit. It goes
// on until it's canceled, or returns a failure.
fn keep_syncing(drafts: [Draft]) -> io.Error? {
  loop {
    for draft in drafts {
      if tasks.sleep(1ms) is not :woke { return none }
      match Disk.sync_yielding(draft.pending.file, false) {
        :done => {}
        :failed(reason) => return draft.error(reason)
        :timed_out | :canceled | :malformed => return none  // The commit will sync it again.
      }
    }
  }
}
