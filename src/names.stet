// Which part of a file's name stays the same as the file goes through a pipeline.

// Endings that are added after a file's own extension, to pack it or to mark its progress.
const wrappers: List<Text> = [
  "gz", "bz2", "xz", "zst", "zip", "gpg", "pgp", "enc", "tmp", "part", "partial", "ready",
  "working", "processing", "done", "ok", "retry", "err", "failed", "bak",
]

// Endings that are an extension wherever they stand, as csv is in a.csv.checked.
const formats: List<Text> = [
  "csv", "tsv", "txt", "xml", "json", "jsonl", "dat", "edi", "pdf", "xlsx", "parquet", "tar", "jpg",
  "png", "tif", "wav", "eml",
]

const known_endings = wrappers + formats

// Returns the name without its extensions. Other dotted parts are kept, so that orders.eu.csv and
// orders.us.csv stay apart.
pub fn short_stem(name: Str) -> Str {
  unwrapped = without_endings(name, wrappers)
  (base, some(ending)) = unwrapped.cut_last('.') else return unwrapped
  if base.is_empty() or not is_extension(ending) { return unwrapped }
  without_endings(base, known_endings)
}

// An ending that isn't known may be an extension, as in a.log.zip, or part of the name, as in
// orders.eu.zip. `short_stem` takes it for the first, and this for the second.
pub fn long_stem(name: Str) -> Str { without_endings(name, known_endings) }

// The name's one or two stems, with the longer first.
pub fn stems(name: Str) -> List<Text> {
  (long, short) = (long_stem(name), short_stem(name))
  if long == short { [short] } else { [long, short] }
}

// Two files may be the same item if this is true.
pub fn share_a_stem(one: Str, other: Str) -> Bool {
  [short_stem(one), long_stem(one)].any(own => own == short_stem(other) or own == long_stem(other))
}

// True of names that only share a stem once each has lost an unfamiliar ending that the other
// lacks, as invoice.acme.zip and invoice.bigco.zip do.
pub fn have_rival_endings(one: Str, other: Str) -> Bool {
  (some(own), some(others)) = (unfamiliar_ending(one), unfamiliar_ending(other)) else return false
  own != others and short_stem(one) == short_stem(other)
}

// The ending that the long stem keeps and the short one doesn't, if there is one.
fn unfamiliar_ending(name: Str) -> Str? {
  long = long_stem(name)
  if long.size > short_stem(name).size { long.cut_last('.').1 } else { none }
}

// Returns the name without anything that could be an extension, so it's the same for any names that
// share a stem.
pub fn family(name: Str) -> Str {
  var rest: Str = name
  while rest.cut_last('.') is (base, some(ending))
      and not base.is_empty()
      and is_extension(ending) {
    rest = base
  }

  rest
}

// A number or an id after a dot, as in batch.0042 or job.9f3a77c1, tells files apart.
fn is_extension(ending: Str) -> Bool {
  letters = ending.bytes.count(byte => byte.is_letter())
  digits = ending.bytes.count(byte => byte.is_digit())
  letters > 0 and letters + digits == ending.size and ending.size <= if digits > 0 { 4 } else { 10 }
}

fn without_endings(name: Str, endings: [Text]) -> Str {
  var rest: Str = name
  loop {
    (base, some(ending)) = rest.cut_last('.') else return rest
    if base.is_empty() or not endings.any(known => ending.equals_no_case_ascii(known)) {
      return rest
    }

    rest = base
  }
}
