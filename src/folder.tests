import system { FakeDisk }
import ./meddler { Meddler, Plan, Step, Turns }

with Fs, Disk, FileInfo, FileControl = FakeDisk.new()

test "an entry list that's copied in again while it's read loses nobody" {
  race = course.parse("checkpoint start 0\ncheckpoint finish 1\nwave A 0:00:00")
  short = "bib,name,gender,age,wave,team\n1,Al,M,,A,\n"

  // The quick reader gives up on a name that has two lines.
  whole = "{short}2,{each("Bo", "\"B\no\"")},F,,A,\n"
  io.save("file", whole)
  turn = 2 * each(0..6)
  steps: List<Step> = [
    Step { turn, change: :copy_in(short) },
    Step { turn: turn + each(1, 3), change: :copy_in(whole) },
  ]

  with Turns = Plan { steps }, Disk = Meddler {} { expect read_entries("file", race).all.size == 2 }
}
