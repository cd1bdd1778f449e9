// The files that a journey may belong with, when their names don't settle which.

pub const max_names = 3

// `count` is the number of files. `names` has the first few of their names, each with the number of
// files that have it.
pub type Doubt { pub readonly names: List<(Text, Int)>, pub readonly count: Size }

// Every doubt is made here, and keeps just the first of the names, which must differ.
pub fn Doubt.new(take names: List<(Text, Int)>, count: Size) -> Doubt {
  names.truncate(max_names)
  Doubt { names, count }
}

// One doubt for the files of two, which have no file in common.
pub fn joined(first: Doubt?, second: Doubt?) -> Doubt? {
  claim (result is none) == (first is none and second is none)

  some(both) = first else return second
  some(more) = second else return first
  var names = copy both.names
  for (name, count) in more.names {
    if edit names.first_where(((known, _)) => known == name) is some(entry) {
      entry.1 += count
    } else {
      names.push((name, count))
    }
  }

  Doubt.new(names, both.count + more.count)
}

// Puts a name first in a doubt that counts `known` files with it, and adds so many more.
pub fn led_by(doubt: Doubt?, name: Str, known: Size, added: Size) -> Doubt {
  var names: List<(Text, Int)> = [(name, known + added)]
  if doubt is some(before) {
    names.append(before.names.filter(((other, _)) => other != name))
  }

  Doubt.new(names, (doubt?.count else 0) + added)
}
