import ./book { Walk }
import ./model { model_carried }
import ./rechecks { Rechecks }
import ./woodlots { Woodlot }

fn saved(first: Str, second: Str) -> SavedRow {
  SavedRow {
    spot_count: 3,
    walks: [Walk { year: 2024, tally: first }, Walk { year: 2025, tally: second }],
  }
}

test "the readers agree on complete walks, even one with a mistyped size" {
  expect text([saved("20 40 60", "25 x 65"), saved("g 43 60", "g 84 ?")])
    == "The old reader agrees on every tree.\n"
}

test "the readers agree on a faultless walk of fast-growing trees" {
  row = SavedRow {
    spot_count: 6,
    walks: [
      Walk { year: 2024, tally: "14 19 22 26 17 24" },
      Walk { year: 2025, tally: "31 36 38 43 34 41" },
      Walk { year: 2026, tally: "47 53 55 60 50 58" },
    ],
  }

  expect text([row]) == "The old reader agrees on every tree.\n"
}

test "each tree on which the readers differ has a line" {
  expect text([saved("20 40 60", "25 65"), saved("20 40 60", "65 45 25")]) == """
    row  year  tree  old  new
      1  2025     2   65    ?
      1  2025     3    ?   65
      2  2025     1   25   65
      2  2025     3   65   25

    """
}

test "a stump or a gap that's carried over is given as new, whatever the old reader has" {
  expect text([saved("20 g 60", "25 65"), saved("20 60 x", "25 65"), saved("20 x 60", "25 ? 65")])
    == """
      row  year  tree  old  new
        1  2025     2   65    g
        1  2025     3    ?   65
        2  2025     1    ?    x

      """
}

test "compare lists just the trees that don't have the entry at their position" (lot: Woodlot) {
  expect_differences_listed(lot.saved())
}

test "compare gives a checked tree's check as new" (lot: Woodlot, rechecks: Rechecks) {
  expect_differences_listed(rechecks.added_to(lot.saved()))
}

fn expect_differences_listed(rows: [SavedRow]) {
  var expected = List<Text>()
  for index, row in rows {
    worked_out = Row.read(index + 1, row)
    for at, visit in worked_out.visits {
      typed = row.walks[at].tally.words().list()
      for spot, entry in visit.marks() {
        mark = model_carried(worked_out, at, spot) else entry
        stop = if index % 2 == 0 { spot } else { row.spot_count - 1 - spot }
        by_position = typed.get(stop) else "?"
        if by_position != "{mark}" {
          expected.push("{index + 1} {visit.year} {spot + 1} {by_position} {mark}")
        }
      }
    }
  }

  printed = text(rows)
  expect printed.lines()[1..].map(line => line.words().list().join(" ")) == expected
}
