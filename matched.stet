// Chooses the spelling of a word that the glossary matches, and marks it if an entry is overruled.

part of choices

// `matches` is those that the word is in.
fn choose_matched(slot: Slot, matches: [Match]) -> Choice {
  // An entry's capitals are written or offered, except on a label that a one-word entry matches.
  // So are its small letters, unless the word begins the entry where a capital is called for. Its
  // ending is written or offered along with them.
  claim every entry in matches {
    listed = entry.listed_at(slot.at)
    not (entry.start <= slot.at < entry.end)
      or result.allows(listed)
      or (slot.word.label is not none
        and entry.end - entry.start == 1
        and result.allows(listed.with_stem(lowercase)))
      or (listed.stem == lowercase
        and slot.at == entry.start
        and slot.position.needs_capital
        and result.allows(listed.with_stem(capitalized)))
  }

  // The word is marked as a conflict just if an entry is overruled, and then that's offered.
  claim (result.doubt == :glossary_conflict) == any entry in matches {
    not accepts(slot, entry, result.spelling.stem)
      or entry.listed_at(slot.at).ending != result.spelling.ending
  }

  claim every entry in matches {
    result.allows(choice_from_entry(slot, entry).spelling)
      or (is_unplaced(slot, entry) and result.allows(entry.listed_at(slot.at)))
  }

  claim result.doubt is none | some(:glossary_conflict)
    or (result.doubt == :unclear_opening and not slot.position.is_sure)
  claim result.spelling.stem == decide_matched(slot, matches).spelling.stem

  // Where the word comes back as an entry has it, its ending is such an entry's. Otherwise it's
  // small.
  claim if any entry in matches { accepts(slot, entry, result.spelling.stem) } {
    any entry in matches {
      accepts(slot, entry, result.spelling.stem)
        and result.spelling.ending == entry.listed_at(slot.at).ending
    }
  } else {
    result.spelling.ending == lowercase
  }

  var choice = decide_matched(slot, matches)
  chosen = choice.spelling.stem
  choice.heed_entries(matches, slot.at, entry => wanted_by(slot, entry, chosen))
  choice
}

// Once the stem of word number `at` is chosen, this lets its matches spell its ending, and marks it
// if any of them is overruled. `wanted` says how a match would have written the word.
fn Choice.heed_entries(
  edit self,
  matches: [Match],
  at: Size,
  wanted: pure fn(Match) -> FullSpelling,
  keeps_ending_small: Bool = false,
) {
  // The strongest match that's content with the stem decides. Few entries have a capital in their
  // ending, so the search is usually skipped.
  if not keeps_ending_small and matches.any(entry => entry.listed_at(at).ending != lowercase) {
    content = matches.filter(entry => wanted(entry).stem == @spelling.stem)
    if glossary.strongest(content) is some(entry) { @set_ending(entry.listed_at(at).ending) }
  }

  overruled = matches.filter_map(entry => @objection(wanted(entry)))
  if overruled.is_empty() { return }
  @doubt = :glossary_conflict
  @rivals = overruled + @rivals
}

fn Choice.set_ending(edit self, ending: Spelling) {
  @spelling.ending = ending
  @rivals = @rivals.map(rival => FullSpelling { ..rival, ending })
}

// The spelling that an entry wanted, if this choice overrules it.
fn Choice.objection(self, take wanted: FullSpelling) -> FullSpelling? {
  if wanted == @spelling { none } else { wanted }
}

// Whether this is a one-word match, and a known phrase holds the word before it.
spec fn is_unplaced(slot: Slot, entry: Match) -> Bool {
  entry.end - entry.start == 1 and any phrase in slot.covering { phrase.start < slot.at }
}

// Whether the word can have this stem without overruling the entry.
spec fn accepts(slot: Slot, entry: Match, stem: Spelling) -> Bool {
  stem == choice_from_entry(slot, entry).spelling.stem
    or (is_unplaced(slot, entry) and stem == entry.listed_at(slot.at).stem)
}

// The spelling that an entry wants for the word, whose stem is `chosen` unless that overrules it.
fn wanted_by(slot: Slot, entry: Match, chosen: Spelling) -> FullSpelling {
  placed = choice_from_entry(slot, entry).spelling
  if placed.stem == chosen { return placed }
  if not (entry.is_one_word() and slot.is_tied_to_previous()) { return placed }

  // A phrase that holds the word before sets aside the rules for titles and labels, so the entry
  // "van" has no quarrel with a known "Dr. van".
  entry.listed_at(slot.at)
}

// The word's spelling, with no doubt but that of an unclear opening.
fn decide_matched(slot: Slot, matches: [Match]) -> Choice {
  // A known phrase outranks a one-word entry, and nothing else outranks the strongest match.
  claim if glossary.strongest(matches) is some(winner) {
    if winner.end - winner.start == 1 and phrases.strongest(slot.covering) is some(phrase) {
      result.spelling.stem == phrase.spelling_at(slot.at)
        or (phrase.spelling_at(slot.at) == lowercase
          and result.spelling.stem == capitalized
          and slot.position.needs_capital
          and slot.covering.all(other => other.start >= slot.at))
    } else {
      result == choice_from_entry(slot, winner)
    }
  }

  winner = glossary.strongest(matches) else panic("the word is matched")
  if winner.is_one_word() and phrases.strongest(slot.covering) is some(phrase) {
    var choice = Choice.of(phrase.spelling_at(slot.at))
    if not slot.is_tied_to_previous() { choice.place(slot.position) }
    return choice
  }

  choice_from_entry(slot, winner)
}

// How the word is written if this match decides it.
fn choice_from_entry(slot: Slot, entry: Match) -> Choice {
  // A word gets a capital from its place just if it's listed small, begins the entry, is no label,
  // and its position calls for one. A title's only does for a one-word entry.
  spec listed = entry.listed_at(slot.at)
  spec is_alone = entry.end - entry.start == 1
  claim result.spelling
    == if slot.word.label is not none {
      if is_alone { listed.with_stem(lowercase) } else { listed }
    } else if listed.stem == lowercase
        and slot.position.needs_capital
        and (is_alone or (slot.at == entry.start and slot.word.gap is not :title)) {
          listed.with_stem(capitalized)
        } else {
          listed
        }

  is_label = slot.word.label is not none
  if entry.is_one_word() and is_label {
    return Choice { spelling: entry.listed_at(slot.at).with_stem(lowercase) }
  }

  var choice = Choice { spelling: entry.listed_at(slot.at) }
  may_open = slot.at == entry.start and slot.word.gap is not :title and not is_label
  if entry.is_one_word() or may_open { choice.place(slot.position) }
  choice
}

// The glossary has no effect on a word that no entry matches.
pub proof fn unmatched_word_is_unaffected(
  counts: Counts,
  words: [Word],
  matches: [Match],
  at: Size,
) {
  require glossary.are_in_order(matches), at < words.size
  require every one in matches { not (one.start <= at < one.end) }
  claim if choose_all(counts, words, matches) returns listed
      and choose_all(counts, words, []) returns unlisted {
    listed[at] == unlisted[at]
  }
}
