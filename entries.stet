// Chooses the spelling of a word that the glossary matches.

part of choices

// `matches` is those that word number `at` is in, and `covering` is its known phrases.
fn choose_matched(
  counts: Counts,
  words: [Word],
  covering: [Phrase],
  matches: [Match],
  at: Size,
) -> Choice {
  winner = glossary.strongest(matches) else panic("the word is matched")
  if winner.is_one_word() and phrases.strongest(covering) is some(phrase) {
    var choice = Choice { spelling: phrase.spelling_at(at) }
    if not is_tied_to_previous(covering, at) { choice.place(position_of(counts, words, at)) }
    return choice
  }

  choice_from_entry(counts, words, winner, at)
}

// How word number `at` is written if this match decides it.
fn choice_from_entry(counts: Counts, words: [Word], entry: Match, at: Size) -> Choice {
  is_label = words[at].label is not none
  if entry.is_one_word() and is_label { return Choice { spelling: lowercase } }

  var choice = Choice { spelling: entry.spelling_at(at) }
  may_open = at == entry.start and words[at].gap is not :title and not is_label
  if entry.is_one_word() or may_open { choice.place(position_of(counts, words, at)) }
  choice
}
