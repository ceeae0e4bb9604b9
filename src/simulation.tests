// Grows rows whose true sizes are known, walks them carelessly, and scores the histories.
import random
import ./history { Row }
import ./tally { Mark }

data Tree { mark: Mark, vigor: F64 }

// Of the sizes that were entered after the first year, how many went to which tree.
data Score { entered: Int = 0, right: Int = 0, wrong: Int = 0 }

fn plant(edit rng: random.Rng, spread: F64) -> Tree {
  if rng.chance(0.08) { return Tree { mark: :gap, vigor: 0.0 } }
  Tree { mark: :girth((30.0 + spread * rng.normal()).to_int_clamped(3, 99)), vigor: rng.normal() }
}

fn Tree.grow(edit self, edit rng: random.Rng, rains: F64) {
  :girth(girth) = @mark else return
  growth = (rains + @vigor + 1.5 * rng.normal()).round().to_int_clamped(-1, 30)
  @mark = if rng.chance(0.04) { :stump } else { :girth(max(girth + growth, 0)) }
}

// Returns what gets entered at each spot. Half of the stumps and gaps are passed in silence.
fn notice(edit rng: random.Rng, trees: [Tree]) -> List<Mark> {
  trees.map(tree => {
    is_missed = rng.chance(if tree.mark is :girth(_) { 0.05 } else { 0.5 })
    if is_missed { Mark.unmeasured } else { tree.mark }
  })
}

// `spread` is the standard deviation of the first year's girths. In each year, a typical tree gains
// within 3 cm of `pace`.
fn score_rows(spread: F64, pace: F64) -> Score {
  var rng = random.new(1), score = Score {}
  for _ in 0..200 {
    var trees = List.filled_by(20, _ => plant(edit rng, spread)), row = Row(1, 20)
    row.add_walk(2020, trees.map(tree => tree.mark))
    for year in 2021..2027 {
      rains = pace - 3.0 + 6.0 * rng.float()
      for edit tree in trees { tree.grow(edit rng, rains) }

      truth = notice(edit rng, trees)
      var entries = truth.filter(mark => mark != :unmeasured)
      if rng.chance(0.2) { entries.reverse() }
      row.add_walk(year, entries)

      score.entered += entries.count(mark => mark is :girth(_))
      for spot, mark in row.visits[year - 2020].reading.marks() {
        if mark is not :girth(_) { continue }
        if mark == truth[spot] { score.right += 1 } else { score.wrong += 1 }
      }
    }
  }

  score
}

const paces: [F64] = [6.0, 14.0, 21.0]

test "among varied trees, most sizes reach their own tree and very few reach another" {
  score = score_rows(8.0, each(paces))
  expect score.right * 100 >= score.entered * 89
  expect score.wrong * 1000 <= score.entered * 3
}

test "among trees that are nearly alike, sizes are left unplaced far more often than misplaced" {
  score = score_rows(1.0, each(paces))
  expect score.right * 100 >= score.entered * 50
  expect score.wrong * 100 <= score.entered * 3
}
