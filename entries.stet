// Chooses the spelling of a word that the glossary matches, and marks it if an entry is overruled.

part of choices

// `matches` is those that word number `at` is in, and `covering` is its known phrases.
fn choose_matched(
  counts: Counts,
  words: [Word],
  covering: [Phrase],
  matches: [Match],
  at: Size,
) -> Choice {
  decided = decide_matched(counts, words, covering, matches, at)
  var choice = Choice { spelling: decided.spelling }
  for entry in matches {
    placed = choice_from_entry(counts, words, entry, at).spelling
    if placed == choice.spelling { continue }

    // A phrase that holds the word before sets aside the rules for titles and labels, so the entry
    // "van" has no quarrel with a known "Dr. van".
    is_unplaced = entry.is_one_word() and is_tied_to_previous(covering, at)
    choice.add_rival(if is_unplaced { entry.spelling_at(at) } else { placed }, :glossary_conflict)
  }

  for rival in decided.rivals { choice.add_rival(rival, :unclear_opening) }
  choice
}

// The word's spelling, with no doubt but that of an unclear opening.
fn decide_matched(
  counts: Counts,
  words: [Word],
  covering: [Phrase],
  matches: [Match],
  at: Size,
) -> Choice {
  winner = glossary.strongest(matches) else panic("the word is matched")
  if winner.is_one_word() and phrases.strongest(covering) is some(phrase) {
    var choice = Choice { spelling: phrase.spelling_at(at) }
    if not is_tied_to_previous(covering, at) { choice.place(position_of(counts, words, at)) }
    return choice
  }

  choice_from_entry(counts, words, winner, at)
}

// How word number `at` is written if this match decides it.
fn choice_from_entry(counts: Counts, words: [Word], entry: Match, at: Size) -> Choice {
  is_label = words[at].label is not none
  if entry.is_one_word() and is_label { return Choice { spelling: lowercase } }

  var choice = Choice { spelling: entry.spelling_at(at) }
  may_open = at == entry.start and words[at].gap is not :title and not is_label
  if entry.is_one_word() or may_open { choice.place(position_of(counts, words, at)) }
  choice
}
