// Chooses the spelling of a word that's in an email or a web address. Nothing here is told where
// the word stands in its sentence, so that can't give it a capital.

part of choices

// `covering` and `matches` are the known phrases and the matches that word number `at` is in.
fn choose_in_address(
  counts: Counts,
  key: Str,
  covering: [Phrase],
  matches: [Match],
  at: Size,
) -> Choice {
  if covering.is_empty() and matches.is_empty() and not is_seen(counts, key) {
    return guess(counts, key)
  }

  spelling = decide_in_address(covering, matches, at)
  overruled = matches.map(entry => copy entry.spelling_at(at)).filter(listed => listed != spelling)
  if overruled.is_empty() { return Choice { spelling } }
  Choice { spelling, doubt: :glossary_conflict, rivals: overruled }
}

// The word is small unless a known phrase has a capital for it. Rule 3 of NOTES.md only lets an
// entry of two or more words outrank that.
fn decide_in_address(covering: [Phrase], matches: [Match], at: Size) -> Spelling {
  phrase = phrases.strongest(covering) else return lowercase
  if phrase.spelling_at(at) == lowercase { return lowercase }
  if glossary.strongest(matches) is some(winner) and not winner.is_one_word() {
    return winner.spelling_at(at)
  }

  phrase.spelling_at(at)
}
