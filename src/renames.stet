// Recognizes the files that were renamed within their folder between two readings. Workers often
// mark a file by its extension, as in a.csv.working, and that's still one wait.
import ./names
import ./pattern { WholePattern }
import ./readings { Identity, Listing }
import ./stays { Stay }

// No file takes over the wait of one with another stem or inode, or of one that has kept its name.
// If the names may be those of two items, it needs the same modification time too.
pub spec fn may_be_renamed(from: Str, to: Str, files: Map<Text, Stay>, listing: Listing) -> Bool {
  files.get(from) is some(before)
    and listing.files.get(to) is some(facts)
    and before.facts.inode == facts.inode
    and names.share_a_stem(from, to)
    and (before.facts.modified == facts.modified or not names.have_rival_endings(from, to))
    and listing.files.get(from)?.inode != facts.inode
}

// Returns each renamed file's old name under its new one. One whose new name is ignored has left.
pub fn find(files: Map<Text, Stay>, listing: Listing, ignore: [WholePattern]) -> Map<Text, Text> {
  claim every to, from in result { may_be_renamed(from, to, files, listing) }
  claim every to, _ in result { not pattern.any_matches(ignore, to) }

  var vacated = Map<Identity, List<Text>>()  // Only hard links share an identity.
  for name, stay in files {
    invariant are_vacated(vacated, files, listing)

    if listing.files.get(name)?.inode != stay.facts.inode {
      vacated.get_or_insert(readings.identity(name, stay.facts.inode), []).push(name)
    }
  }

  var renamed = Map<Text, Text>()
  for to, facts in listing.files {
    invariant are_vacated(vacated, files, listing)
    invariant every name, from in renamed { may_be_renamed(from, name, files, listing) }

    if files.get(to)?.facts.inode == facts.inode or pattern.any_matches(ignore, to) { continue }
    edit old_names = vacated.get(readings.identity(to, facts.inode)) else continue
    at = old_names.find_where(name => {
      names.share_a_stem(name, to)
        and (files[name].facts.modified == facts.modified or not names.have_rival_endings(name, to))
    }) else continue

    from = old_names.remove(at)

    // Where names are used over and over, a new file often gets the inode of one that has left.
    is_name_reused = files.has(to) or listing.files.has(from)
    if not is_name_reused or files[from].facts.modified == facts.modified { renamed[to] = from }
  }

  renamed
}

spec fn are_vacated(
  vacated: Map<Identity, List<Text>>,
  files: Map<Text, Stay>,
  listing: Listing,
) -> Bool {
  every identity, old_names in vacated {
    every name in old_names {
      files.get(name) is some(stay)
        and readings.identity(name, stay.facts.inode) == identity
        and listing.files.get(name)?.inode != identity.inode
    }
  }
}
