import ./course
import ./entries

type Second = Int where 0 <= it <= 9
type SmallBib = Int where 0 <= it <= 4

// Bibs 1 and 3 are entered.
fn two_runners() -> Entries {
  race = course.parse("checkpoint start 0\ncheckpoint finish 1\nwave A 0:00:00")
  entries.parse("bib,name,gender,age,wave,team\n3,,F,,A,\n1,,M,,A,\n", race)
}

test "each read reaches its runner once, in order of time, with its log and line" (
  contents: List<List<(Second, SmallBib)>>,
) {
  // Each expected read is its time, bib, log and line.
  var files = List<LogFile>(), expected = List<(Int, Int, Int, Int)>()
  for number, lines in contents {
    var text = ""
    for index, (second, bib) in lines {
      text.add("0:00:0{second},{bib}\n")
      expected.push((1000 * second, bib, number, index + 1))
    }

    files.push(LogFile { name: "{number}", checkpoint: number, bytes: text.into_bytes() })
  }

  expected.sort()
  reads = load(files, two_runners())
  expect unpacked(reads, reads.of(0)) == expected.filter(read => read.1 == 1)
  expect unpacked(reads, reads.of(1)) == expected.filter(read => read.1 == 3)
  expect unpacked(reads, reads.of_unknown_bibs()) == expected.filter(read => read.1 is 0 | 2 | 4)
}

fn unpacked(reads: Reads, bucket: [Read]) -> List<(Int, Int, Int, Int)> {
  var out = List<(Int, Int, Int, Int)>()
  for read in bucket {
    sighting = reads.sighting(read)
    out.push((sighting.time, key.bib_of(read.key), sighting.checkpoint, read.line))
  }

  out
}
