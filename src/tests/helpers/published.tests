// Reads back the reports that a test has had written to out/.
import csv
import io

pub fn report(name: Str) -> Text { io.read_text("out/{name}.csv") }

// Each row has its cells under their columns' names.
pub fn rows_of(name: Str) -> List<Map<Text, Text>> {
  all = csv.rows(report(name), ',')
  all[1..].map(cells => Map.of_pairs(List.filled_by(cells.size, i => (all[0][i], cells[i]))))
}

// The lines after the header.
pub fn lines_of(name: Str) -> List<Text> { report(name).lines()[1..].map(line => Text(line)) }
