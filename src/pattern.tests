fn found_by(text: Str) -> Text {
  names: List<Text> = ["Q1-north.csv", "q1-south.csv", "q2-north.csv"]
  names.filter(name => Pattern.new(text).is_in(Folded.new(name))).join(" ")
}

test "the text may be anywhere in a name, in either case" {
  expect found_by(each("q1", "Q1")) == "Q1-north.csv q1-south.csv"
  expect found_by(each("", "q", ".CSV", "*", "**")) == "Q1-north.csv q1-south.csv q2-north.csv"
}

test "a star stands for any run of characters, or none" {
  expect found_by(each("q*north", "north*.csv", "*nor**th*")) == "Q1-north.csv q2-north.csv"
  expect found_by(each("north*q", "north*h")) == ""
}

test "every character but a star stands for itself" {
  expect found_by(each("q.-", "q?", "q[12]", "q1 ", `\q`)) == ""
  expect Pattern.new(`[é]? \`).is_in(Folded.new(`caf[é]? \.csv`))
  expect not Pattern.new("é").is_in(Folded.new("CAFÉ.csv"))
}

table Symbol | char: Char | folded: Char {
  a          | 'a'        | 'a'
  capital_a  | 'A'        | 'a'
  z          | 'z'        | 'z'
  capital_z  | 'Z'        | 'z'
  accent     | 'é'        | 'é'
  big_accent | 'É'        | 'É'
  question   | '?'        | '?'
  star       | '*'        | '*'
}

type Typed = List<Symbol> where it.size <= 5
type Name = List<Symbol> where it.size <= 12

// Tries every length for each star.
fn begins_with(name: [Symbol], text: [Symbol]) -> Bool {
  first = text.first() else return true
  if first is :star {
    return begins_with(name, text[1..]) or (name.size > 0 and begins_with(name[1..], text))
  }

  name.first()?.folded == first.folded and begins_with(name[1..], text[1..])
}

fn spelled(symbols: [Symbol]) -> Text { symbols.map(symbol => "{symbol.char}").join("") }

test "finding a text in a name agrees with a search that tries every way to match" (
  text: Typed,
  name: Name,
) {
  expect Pattern.new(spelled(text)).is_in(Folded.new(spelled(name)))
    == begins_with(name, [Symbol.star] + text)
}

fn is_matched(name: Str, text: Str) -> Bool {
  WholePattern.read(text) is some(whole) and any_matches([whole], name)
}

test "a whole pattern has to match from one end of a name to the other" {
  expect is_matched(each("README.txt", "readme.TXT"), "Readme.txt")
  expect not is_matched(each("old-readme.txt", "readme_txt", "readme.txt.gz"), "readme.txt")
  expect is_matched(each("A.MD5", "a.md5.md5"), each("*.md5", "a**5", "*"))
  expect not is_matched(each("c.md5.csv", "md5"), "*.md5")
  expect is_matched("a?.csv", "a?.csv") and not is_matched("a1.csv", "a?.csv")
}

test "a whole pattern's pieces can't overlap" {
  expect is_matched("abba", "ab*ba") and not is_matched("aba", each("ab*ba", "a*ba*a", "a*ab*a"))
}

test "a whole pattern can't be empty or have a slash" {
  expect WholePattern.read(each("", "/", "inbox/*.md5", "old/")) is none
}

// Tries every length for each star.
fn is_all_of(name: [Symbol], text: [Symbol]) -> Bool {
  first = text.first() else return name.is_empty()
  if first is :star {
    return is_all_of(name, text[1..]) or (name.size > 0 and is_all_of(name[1..], text))
  }

  name.first()?.folded == first.folded and is_all_of(name[1..], text[1..])
}

test "a whole pattern agrees with trying every way to match a whole name" (
  text: Typed,
  drawn: Name,
) {
  // Few drawn names match, so the others are made from the pattern.
  filled = text.flat_map(symbol => if symbol is :star { copy drawn[..] } else { [symbol] })
  for name in [drawn, filled, filled + drawn, drawn + filled] {
    expect is_matched(spelled(name), spelled(text)) == (text.size > 0 and is_all_of(name, text))
  }
}
