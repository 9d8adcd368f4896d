// A log that has no good line, and isn't just empty or cut off, stops the run.
import server/scenarios { run_command, write_file }
import ../invent { File }
import ../plain
import ./helpers/commands { expect_both_refuse, expect_plain_results, refused_log }
import ./helpers/published { report }
import ./helpers/races { race_allowing_one_miss, race_with_teammates, with_example, with_race }

test "a log whose lines end in a lone CR isn't taken for one long comment" with scenarios {
  with_example(() => {
    lines = "# reader 4\r09:13:20.000,2\r09:13:31.000,1\r"
    write_file("race/logs/hill.log", lines)
    expect_both_refuse(refused_log("hill.log"))

    write_file("race/logs/hill.log", "09:14:15.000,3\n{lines}")
    expect run_command("results race --out out").exit_code == 0
    expect report("set-aside").contains("hill.log,2,cut_off,,")
  })
}

test "a log with CR endings, or with its columns swapped, is refused" with scenarios {
  with_race(race_allowing_one_miss("09:15:00.000,2\n", ""), () => {
    text = each("# right mat\r09:19:00.000,2\r", "2,09:19:00.000\n")
    write_file("race/logs/finish.right.log", text)
    expect_both_refuse(refused_log("finish.right.log"))
  })
}

test "logs in UTF-16 are refused, by the name that sorts first" with scenarios {
  with_example(() => {
    var bytes: List<u8> = [0xff, 0xfe]
    for byte in "09:19:00.000,2\r\n".bytes { bytes.extend([byte, 0]) }
    for name in ["start.b", "finish.b", "hill.b"] { write_file("race/logs/{name}", bytes) }
    expect_both_refuse(refused_log("finish.b"))
  })
}

test "a log that's all zero bytes, or JSON with no line ending, is refused" with scenarios {
  text: Text = each("\u{0}".repeat(45), "# reader 2\n" + `[{"time":"09:20:41.000","bib":2}]`)
  with_race(race_with_teammates().with_log("finish.right.log", text), () => {
    expect_both_refuse(refused_log("finish.right.log"))
  })
}

test "whatever its logs hold, an event is refused just when the plain model says" (
  logs: [plain.Scraps; 3],
) with scenarios {
  var files = invent.invent(2, 1).files
  for i, mat in ["start", "finish", "5k"] {
    files.push(File { name: "logs/{mat}.extra", text: plain.log_of(logs[i]) })
  }

  expect_plain_results(files)
}
