expect ["a\n", "a\nb"].all(book => Fingerprint.of("a\n").begins(book))
expect not ["", "a", "b\na\n"].any(book => Fingerprint.of("a\n").begins(book))
expect Fingerprint { digest: digest_of("a\n"), size: none }.begins("a\n")
expect not Fingerprint { digest: digest_of("a\n"), size: none }.begins("a\nb\n")

fn merged_text(own: Str, other: Str) -> Text? { merge(own, other)?.into_text() }

test merged_text {
  "a\nb\n", "a\nc\n"                   => "a\nb\nc\n"
  "1,plum\na\nc", "1,plum\na\nb\na\na" => "1,plum\na\nc\nb\na\na\n"
  "a", "a\n"                           => none
  "b\na", "a\nb"                       => none
  "", "a"                              => "a\n"
  "a", ""                              => none
  "a\n", "\n"                          => "a\n\n"
  "a\n", "a\r\n"                       => "a\na\r\n"
}

expect merge([0xFF, '\n'], [0xFE]) == concat([[0xFF], "\n", [0xFE], "\n"])

table Line | text: Str {
  plum     | "plum"
  plums    | "plums"
  windows  | "plum\r"
  blank    | ""
}

fn book_of(lines: [Line], has_last_newline: Bool) -> Text {
  book = lines.map(line => "{line.text}\n").join("")
  if has_last_newline or lines.last() is none | some(:blank) { book } else { book[..book.size - 1] }
}

test "a book gains each line of the other that's beyond its own count of them" (
  own: List<Line>,
  other: List<Line>,
  ends: (Bool, Bool),
) {
  var expected = copy own
  for at, line in other {
    if other[..=at].count(each => each == line) > own.count(each => each == line) {
      expected.push(line)
    }
  }

  merged = merged_text(book_of(own, ends.0), book_of(other, ends.1))
  if expected == own { expect merged is none } else { expect merged == book_of(expected, true) }
}
