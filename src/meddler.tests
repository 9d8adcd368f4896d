// Plays someone who changes the file called "file" while the program is reading it.
import file_details
import io
import system { OpenFile }
import tasks

pub type Change =
  | append(Text)
  | copy_in(Text)  // in place, and then putting the file's time back, as `cp -p` does
  | swap(Text)     // for another file, by renames
  | swap_back

// Each read has a turn just before it, and one just after. They count from 0.
pub data Step { turn: Int, change: Change }

pub fn make(change: Change) {
  _ = tasks.sleep(1s)  // A change can't be told from an earlier one in the same tick.
  match change {
    :append(text) => io.open_to_write("file").add(text)
    :copy_in(text) => {
      before = file_details.metadata("file", follow: true) else panic("it's there")
      file = io.open_to_write("file")
      file.resize(0)
      file.add(text)
      file_details.set_times("file", before.modified, before.accessed)
    }
    :swap(text) => {
      if not io.exists("original") { io.rename("file", "original") }
      io.save("file", text)
    }
    :swap_back => if io.exists("original") { io.rename("original", "file") }
  }
}

// `sizes` has the file's size after each change that was made, and `ends` has the offset of each
// read that found nothing there.
pub data Plan { steps: List<Step>, turn: Int = 0, sizes: List<Int> = [], ends: List<Int> = [] }

pub fn Plan.next(edit self) -> List<Change> {
  @turn += 1
  @steps.filter(step => step.turn == @turn - 1).map(step => step.change)
}

pub fn Plan.note_size(edit self, size: Int) { @sizes.push(size) }
pub fn Plan.note_end(edit self, end: Int) { @ends.push(end) }
pub fn Plan.so_far(self) -> Plan { self }

pub locked port Turns = Plan { next, note_size, note_end, so_far }

pub data Meddler {}

pub Meddler is Disk {
  forward open,
    open_like,
    open_to_change,
    open_above,
    save_target,
    draft,
    draft_in_turn,
    draft_like,
    create_to_replace,
    publish,
    copy_range,
    read_at,
    write_at,
    sync,
    sync_yielding,
    resize,
    reserve,
    truncate_and_reopen,
    size,
    stat_file,
    lock,
    is_locked,
    sync_parent,
    unlink,
    keep_open,
    free_space,
    close,
    real_path

  fn read_at_yielding(self, f: OpenFile, at: Int, edit into: [u8]) -> Disk.read_at_yielding {
    take_turn()
    answer = Disk.read_at_yielding(f, at, edit into)
    if answer is :ok(0) and not into.is_empty() { Turns.note_end(at) }
    take_turn()
    answer
  }
}

fn take_turn() {
  for change in Turns.next() {
    {
      make(change)
      Turns.note_size(io.open("file").size())
    } catch e {
      panic("the fake disk failed: {e}")
    }
  }
}
