// The compact strings that the owner types, such as "31 28x35 g ?".

pub type Girth = Int where it >= 0  // The distance round the trunk, in centimetres.

// What one entry says about one planting spot.
pub type Mark = girth(Girth) | stump | gap | unmeasured

pub Mark is Shown {
  fn text(self) -> Text {
    match self {
      :girth(girth) => "{girth}"
      :stump => "x"
      :gap => "g"
      :unmeasured => "?"
    }
  }
}

pub type TallyError = unknown_mark(Char) | too_large

pub TallyError is Shown {
  fn text(self) -> Text {
    match self {
      :unknown_mark(mark) => "'{mark}' isn't a size, x, g or ?"
      :too_large => "a size has too many digits"
    }
  }
}

// Returns the entries of one row, in the order that they were typed. A mark needs no space beside
// it, and may be a capital, since phones often begin with one.
pub fn parse_row(text: Str) -> List<Mark> {
  var entries = List<Mark>(), digits = ""
  for char in text.chars {
    if char.is_digit() {
      digits.push_char(char)
      continue
    }

    finish_girth(edit entries, edit digits)
    match char {
      'x' | 'X' => entries.push(:stump)
      'g' | 'G' => entries.push(:gap)
      '?' => entries.push(:unmeasured)
      ' ' | ',' | '\t' | '\r' | '\n' => {}
      else => fail TallyError.unknown_mark(char)
    }
  }

  finish_girth(edit entries, edit digits)
  entries
}

fn finish_girth(edit entries: List<Mark>, edit digits: Text) {
  if digits.is_empty() { return }
  number = digits.to_int() else fail TallyError.too_large
  entries.push(:girth(Girth.of(number) else panic("digits have no sign")))
  digits.clear()
}

// Fails unless each row of a tally can be read.
pub fn check(text: Str) {
  claim succeeds == every row in text.split('/') { parse_row(row) succeeds }

  for row in text.split('/') { _ = parse_row(row) }
}
