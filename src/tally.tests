import ./book { OldReader }

expect parse_row("31,28X35 g?0")
  == [:girth(31), :girth(28), :stump, :girth(35), :gap, :unmeasured, :girth(0)]

expect parse_row(" , ") == []
expect parse_row("31.5") fails :unknown_mark('.')
expect parse_row("-3") fails :unknown_mark('-')
expect parse_row("٣") fails :unknown_mark('٣')
expect parse_row("9223372036854775807") == [:girth(9223372036854775807)]
expect parse_row("9223372036854775808") fails :too_large

test "marks read back as they're printed" (marks: List<Mark>) {
  expect parse_row(marks.map(mark => "{mark}").join(" ")) == marks
}

table Key | text: Str {
  zero    | "0"
  seven   | "7"
  stump   | "x"
  capital | "G"
  query   | "?"
  space   | " "
  comma   | ","
  newline | "\n"
  dot     | "."
}

// Eighteen digits always fit in an Int. Python has no such limit.
type Keys = List<Key> where it.size <= 18

test "both readers find the same entries, and refuse the same strings" (keys: Keys) {
  text = keys.map(key => key.text).join("")
  entries = parse_row(text) catch _ {
    expect OldReader.read_row(1, 1, text) fails book.BookError { .. }
    return
  }

  expect OldReader.read_row(1, entries.size + 1, text) == entries + [:unmeasured]
}
