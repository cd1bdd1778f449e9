// The text that the operator looks for in a name. A to Z match in either case, * stands for any run
// of characters or none, and all else stands for itself.

// `pieces` has what's between the stars, in lowercase.
pub type Pattern { pieces: List<Text> }

pub fn Pattern.new(text: Str) -> Pattern {
  pieces = text.split('*').filter(piece => not piece.is_empty())
  Pattern { pieces: pieces.map(piece => piece.lower_ascii()) }
}

// A name that's ready to be searched many times.
pub type Folded { lowercase: Text }

pub fn Folded.new(name: Str) -> Folded { Folded { lowercase: name.lower_ascii() } }

pub fn Pattern.is_in(self, name: Folded) -> Bool { has_in_order(name.lowercase, @pieces) }

// An `--ignore`, which has to match a whole name. Its pieces include the empty ones, so the first
// begins the name and the last ends it.
pub type WholePattern { pieces: List<Text> } where not pieces.is_empty()

pub WholePattern is Shown, FromText {
  misfit = "must be a name or a pattern like '*.md5', with no /"

  fn text(self) -> Text { @pieces.join("*") }

  fn read(text: Str) -> WholePattern? {
    if text.is_empty() or text.has('/') { return none }
    WholePattern { pieces: text.split('*').map(piece => piece.lower_ascii()) }
  }
}

pub fn any_matches(patterns: [WholePattern], name: Str) -> Bool {
  claim if patterns.is_empty() { not result }

  patterns.any(whole => whole.matches(Folded.new(name)))
}

fn WholePattern.matches(self, name: Folded) -> Bool {
  last = @pieces.size - 1
  rest = name.lowercase.strip_prefix(@pieces[0]) else return false
  if last == 0 { return rest.is_empty() }
  middle = rest.strip_suffix(@pieces[last]) else return false
  has_in_order(middle, @pieces[1..last])
}

// Taking each piece as early as it comes leaves the most room for the rest, so it never goes back.
fn has_in_order(name: [u8], pieces: [Text]) -> Bool {
  var from: Size = 0
  for piece in pieces {
    skipped = name[from..].find_bytes(piece) else return false
    from += skipped + piece.size
  }

  true
}
