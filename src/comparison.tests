import ./description
import ./scenes { brisk }

fn texts(rows: [Row], rule: Rule) -> List<Text> { rows.map(row => row.cells[Int(rule)].text) }

test "the table of a scene that was worked out by hand" {
  // The pair steps in from 1 to 3, and is out at 9. The car is back and open at 13, and the last
  // guest is out at 19.
  scene = "{brisk}\nfloors 2\ncar 2\nparty 2 at 0 to 2\nguests 1 at 1 to 2"
  comparison = compare(description.parse(scene))
  rule = each(Rule.all)
  expect texts(comparison.time_rows(), rule) == ["0:01", "0:12", "0:12", "0:09", "0:18", "0:19"]
  expect texts(comparison.passing_rows(), rule) == ["1", "0", "1", "0", "0", "0", "0"]
}

test "the lowest cells are the best, unless all are tied" {
  expect row("", [2, 1, 1], _ => "").cells.map(cell => cell.is_best) == [false, true, true]
  expect row("", [1, 1, 1], _ => "").cells.all(cell => not cell.is_best)
}

expect compare(description.parse("floors 2\ncar 1")) fails Mistake {
  line: none,
  message: "no guests arrive",
}
