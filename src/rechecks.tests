// Adds drawn checks to a saved book. Like the owner, it looks at the table before it checks a tree.
import ./book { Pair, SavedRow }
import ./history { Row }
import ./tally { Mark }

// These fall on both sides of what confirms a size.
type Offset = Int where -3 <= it <= 3
type Finding = near(Offset) | far | far_twice(Offset) | far_then_near | stump | gap | struck_out
type Focus = nothing | unmeasured_trees | chosen_trees | every_tree
data Round { focus: Focus, is_chosen: [Bool; 7], findings: [Finding; 7] }

// There's a round for each walk of up to 12 rows.
pub type Rechecks { rounds: [[Round; 4]; 12] }

pub fn Rechecks.added_to(self, saved: [SavedRow]) -> List<SavedRow> {
  var rows = copy saved
  for index, edit row in rows {
    for at in 0..row.walks.size {
      row.walks[at].pairs = @rounds[index][at].pairs(Row.read(index + 1, row), at)
    }
  }

  rows
}

fn Round.pairs(self, row: Row, at: Size) -> List<Pair> {
  var pairs = List<Pair>()
  for spot, mark in reverse row.visits[at].marks() {
    is_wanted = match @focus {
      :nothing => false
      :unmeasured_trees => mark == :unmeasured
      :chosen_trees => @is_chosen[spot]
      :every_tree => true
    }

    if is_wanted {
      marks = marks_for(@findings[spot], likely_girth(row, at, spot))
      pairs += marks.map(found => Pair { tree: spot + 1, mark: found })
    }
  }

  pairs
}

// With no size to go by, the tree is on the edge of being mature.
fn likely_girth(row: Row, at: Size, spot: Size) -> Int {
  for earlier in reverse 0..=at {
    if row.visits[earlier].mark_at(spot) is :girth(girth) {
      return max(girth + 5 * (at - earlier), 3)
    }
  }

  30
}

fn marks_for(finding: Finding, girth: Int) -> List<Mark> {
  match finding {
    :near(offset) => [:girth(girth + offset)]
    :far => [:girth(girth + 70)]
    :far_twice(offset) => [:girth(girth + 70), :girth(girth + 70 + offset)]
    :far_then_near => [:girth(girth + 70), :girth(girth)]
    :stump => [:stump]
    :gap => [:gap]
    :struck_out => [:unmeasured]
  }
}
