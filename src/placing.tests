import ./helpers { column_of, key, row_of, seen }
import ./report

// Places a walk of a row that's usually walked up, and returns its marks from the bottom.
fn placed(last_year: Str, walk: Str) -> Text {
  pasts = tally.parse_row(last_year).map(mark => seen(mark))
  read(pasts, tally.parse_row(walk), :up).marks().map(mark => "{mark}").join(" ")
}

test "a first walk is read by position if it has an entry for every spot" {
  expect column_of(4, ["31 x g ?"]) == "31 x g ?"
  expect column_of(4, ["31 x g"]) == "? ? ? ?"
}

test "a skipped tree is unmeasured, and the others keep their places" {
  expect placed("20 45 31 60 38", "50 36 65 43") == "? 50 36 65 43"
  expect placed("20 45 31 60 38", "25 50 65 43") == "25 50 ? 65 43"
  expect placed("20 45 31 60 38", "25 50 36") == "25 50 36 ? ?"
  expect placed("20 45 31 60 38", "") == "? ? ? ? ?"
}

test "known gaps and stumps needn't be entered, even among trees of one size" {
  expect placed("30 g 30 x 30", "35 36 34") == "35 ? 36 ? 34"
}

test "a ? says which tree was passed, in a walk that leaves out a gap too" {
  expect placed("30 30 30 g 30", "35 ? 36 34") == "35 ? 36 ? 34"
  expect placed("30 30 30 g", "35 36 ?") == "35 36 ? ?"
  expect placed("30 30 g 30", "35 36 ?") == "35 36 ? ?"
  expect placed("30 g 30 30", "35 ? 36") == "35 ? ? 36"
}

test "a ? at a known gap or stump moves no size, and doubts none" {
  expect column_of(3, ["20 40 g", "25 58 ?"]) == "25 !58 ?"
  expect column_of(4, ["18 g 25 28", "21 ? 32 310"]) == "21 ? 32 !310"
  expect column_of(5, ["22 20 27 x x", "28 27 42 ? ?"]) == "28 27 42 ? ?"
}

test "a new stump takes the place of the tree that's missing" {
  expect placed("20 45 31 60 38", "25 x 36 43") == "25 x 36 ? 43"
}

test "a row that was walked the other way is turned round" {
  expect placed("20 45 31 60 38", "43 65 36 50 25") == "25 50 36 65 43"
  expect placed("20 45 31 60 38", "43 65 50 25") == "25 50 ? 65 43"
  expect placed("x 40 40 40", "45 45 45 x") == "x 45 45 45"
}

test "skips and reversals are lined up at any pace up to 24 cm a year" {
  gain = each(0..=24)
  [a, b, c, d, e] = [20, 45, 31, 60, 38].map(girth => girth + gain) else panic("there are five")
  expect placed("20 45 31 60 38", "{a} {b} {d} {e}") == "{a} {b} ? {d} {e}"
  expect placed("20 45 31 60 38", "{e} {d} {c} {b} {a}") == "{a} {b} {c} {d} {e}"
  expect placed("20 45 31 60 38", "{e} {d} {b} {a}") == "{a} {b} ? {d} {e}"
}

test "a skipped tree is found in a fast row" {
  expect report.text([row_of(5, ["20 45 31 60 38", "38 63 78 56"])]) == """
    Row 1
    tree  2024  2025
       1    20    38
       2    45    63
       3    31     ?
       4    60    78
       5    38    56

    {key}
    Worth walking again:
      row 1: tree 3 unmeasured

    """
}

test "one size can't show that a row is fast" {
  expect placed("20 40", "44") == "? 44"
  expect placed("20 60", "44") == "? ?"
}

test "sizes that fit a slow row one way and a fast row another go to neither" {
  expect placed("20 40 60", "44 64") == "? ? ?"
}

test "a row that's usually walked down is aligned from the top" {
  pasts = tally.parse_row("20 45 31 60 38").map(mark => seen(mark))
  text = each("43 65 50 25", "25 50 65 43")
  expect read(pasts, tally.parse_row(text), :down).marks() == tally.parse_row("25 50 ? 65 43")
}

test "an entry that was typed twice is used once" {
  expect placed("20 45 31", "25 50 50 36") == "25 50 36"
}

test "a skip and a double entry don't hide each other" {
  expect placed("20 45 31 60 38 70", "25 36 65 43 75 75") == "25 ? 36 65 43 75"
}

test "a size that two trees could have goes to neither" {
  expect placed("20 45 45 70", "25 50 75") == "25 ? ? 75"
  expect placed("30 35 40", "38 43") == "? ? ?"
}

test "sizes that fit two paces equally well go to neither tree, whether the gain is odd or even" {
  expect placed("20 23 26 29 32 35", "28 31 34 37 40") == "? ? ? ? ? ?"
  expect placed("20 25 30 35 40 45", "25 30 35 40 45") == "? ? ? ? ? ?"
}

test "sizes stay unplaced when the direction is in doubt" {
  expect placed("30 60 34 g", "39 65 35") == "? 65 ? ?"
}

test "a mistyped size stays with its tree" {
  expect placed("20 45 31 60 38", "25 500 36 65") == "25 500 36 65 ?"
  expect placed("20 45 31", "25 9223372036854775807 36") == "25 9223372036854775807 36"
}

test "one implausible size doesn't shift a full walk of a row that gains 28 cm" {
  walk = "48 52 56 60 64 {each(71, 86)}"
  expect placed("20 24 28 32 36 40", walk) == walk
}

test "a full walk with an implausible size is moved only if that's clearly better" {
  expect placed("30 40", "48 33") == "48 33"
  expect placed("30 40", "46 36") == "36 46"
}

test "a mature tree is never put on last year's stump" {
  expect placed("x", "45") == "?"
  expect placed("20 x 40", "25 45") == "25 ? 45"
}

test "any walk can be read against any past" (
  pasts: List<Past>,
  entries: List<Mark>,
  usual: Direction,
) {
  reading = read(pasts, entries, usual)
  expect reading.matches.count(entry => entry is not none) + reading.unplaced().size == entries.size
}

// Trees that are nearly alike make the direction a close call.
type Close = Int where 0 <= it <= 9

fn lowest_cost_along(stops: [Past], entries: [Mark]) -> Int {
  costs.paces(stops, entries, costs.highest_aligned_gain)
      .filter_map(pace => alignment.lowest_cost(stops, entries, pace, Int.max_value()))
      .min()
    else panic("each pace has a cost")
}

test "a short walk is turned round just when no reading the usual way comes close" (
  before: [Close; 5],
  now: [Close; 4],
  usual: Direction,
) {
  pasts = before.map(extra => seen(:girth(30 + extra)))
  entries = now.map(extra => Mark.girth(38 + extra))
  as_usual = lowest_cost_along(in_walking_order(pasts, usual), entries)
  turned = costs.reversal + lowest_cost_along(in_walking_order(pasts, usual.opposite()), entries)
  expect (read(pasts, entries, usual).direction != usual) == (turned + costs.margin <= as_usual)
}
