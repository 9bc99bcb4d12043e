// Chooses the spelling of a word that the glossary matches, and marks it if an entry is overruled.

part of choices

// The text's word number `at`, with its position and the known phrases that it's in.
data Slot { at: Size, word: read Word, position: Position, covering: [Phrase] }

// `matches` is those that the word is in.
fn choose_matched(slot: Slot, matches: [Match]) -> Choice {
  // An entry's capitals are written or offered, except on a label that a one-word entry matches.
  // So are its small letters, unless the word begins the entry where a capital is called for. Its
  // ending is written or offered along with them.
  claim every entry in matches {
    listed = entry.spelling_at(slot.at)
    ending = entry.ending_at(slot.at)
    not (entry.start <= slot.at < entry.end)
      or result.allows_both(listed, ending)
      or (slot.word.label is not none
        and entry.end - entry.start == 1
        and result.allows_both(lowercase, ending))
      or (listed == lowercase
        and slot.at == entry.start
        and slot.position.needs_capital
        and result.allows_both(capitalized, ending))
  }

  // The word is marked as a conflict just if an entry is overruled, and then that's offered.
  claim (result.doubt == :glossary_conflict) == any entry in matches {
    not accepts(slot, entry, result.spelling) or entry.ending_at(slot.at) != result.ending
  }

  claim every entry in matches {
    result.allows(choice_from_entry(slot, entry).spelling)
      or (is_unplaced(slot, entry) and result.allows(entry.spelling_at(slot.at)))
  }

  claim result.doubt is none | some(:glossary_conflict)
    or (result.doubt == :unclear_opening and not slot.position.is_sure)
  claim result.spelling == decide_matched(slot, matches).spelling

  // Where the word comes back as an entry has it, its ending is such an entry's. Otherwise it's
  // small.
  claim if any entry in matches { accepts(slot, entry, result.spelling) } {
    any entry in matches {
      accepts(slot, entry, result.spelling) and result.ending == entry.ending_at(slot.at)
    }
  } else {
    result.ending == lowercase
  }

  var choice = decide_matched(slot, matches)
  chosen = choice.spelling
  if matches.any(entry => entry.ending_at(slot.at) != lowercase) {
    choice.take_ending(matches.filter(entry => wanted_by(slot, entry, chosen) == chosen), slot.at)
  }

  overruled = matches.filter_map(
    entry => choice.objection(wanted_by(slot, entry, chosen), entry.ending_at(slot.at))
  )
  if overruled.is_empty() { return choice }
  Choice { ..choice, doubt: :glossary_conflict, rivals: overruled + choice.rivals }
}

// `content` is the matches that have word number `at` as it was chosen. The strongest spells its
// ending.
fn Choice.take_ending(edit self, content: [Match], at: Size) {
  entry = glossary.strongest(content) else return
  @ending = entry.ending_at(at)
  @rivals = @rivals.map(rival => Rival { ..rival, ending: entry.ending_at(at) })
}

// How an entry would have written the word and its ending, if this choice overrules that.
fn Choice.objection(self, spelling: Spelling, ending: Spelling) -> Rival? {
  if spelling == @spelling and ending == @ending { none } else { Rival { spelling, ending } }
}

// Whether this is a one-word match, and a known phrase holds the word before it.
spec fn is_unplaced(slot: Slot, entry: Match) -> Bool {
  entry.end - entry.start == 1 and any phrase in slot.covering { phrase.start < slot.at }
}

// Whether the word can have this spelling without overruling the entry.
spec fn accepts(slot: Slot, entry: Match, spelling: Spelling) -> Bool {
  spelling == choice_from_entry(slot, entry).spelling
    or (is_unplaced(slot, entry) and spelling == entry.spelling_at(slot.at))
}

// The spelling that an entry wants for the word, which is `chosen` unless that overrules it.
fn wanted_by(slot: Slot, entry: Match, chosen: Spelling) -> Spelling {
  placed = choice_from_entry(slot, entry).spelling
  if placed == chosen { return placed }
  if not (entry.is_one_word() and is_tied_to_previous(slot.covering, slot.at)) { return placed }

  // A phrase that holds the word before sets aside the rules for titles and labels, so the entry
  // "van" has no quarrel with a known "Dr. van".
  entry.spelling_at(slot.at)
}

// The word's spelling, with no doubt but that of an unclear opening.
fn decide_matched(slot: Slot, matches: [Match]) -> Choice {
  // A known phrase outranks a one-word entry, and nothing else outranks the strongest match.
  claim if glossary.strongest(matches) is some(winner) {
    if winner.end - winner.start == 1 and phrases.strongest(slot.covering) is some(phrase) {
      result.spelling == phrase.spelling_at(slot.at)
        or (phrase.spelling_at(slot.at) == lowercase
          and result.spelling == capitalized
          and slot.position.needs_capital
          and slot.covering.all(other => other.start >= slot.at))
    } else {
      result == choice_from_entry(slot, winner)
    }
  }

  winner = glossary.strongest(matches) else panic("the word is matched")
  if winner.is_one_word() and phrases.strongest(slot.covering) is some(phrase) {
    var choice = Choice { spelling: phrase.spelling_at(slot.at) }
    if not is_tied_to_previous(slot.covering, slot.at) { choice.place(slot.position) }
    return choice
  }

  choice_from_entry(slot, winner)
}

// How the word is written if this match decides it.
fn choice_from_entry(slot: Slot, entry: Match) -> Choice {
  // A word gets a capital from its place just if it's listed small, begins the entry, is no label,
  // and its position calls for one. A title's only does for a one-word entry.
  spec listed = entry.spelling_at(slot.at)
  spec is_alone = entry.end - entry.start == 1
  claim result.spelling
    == if slot.word.label is not none {
      if is_alone { lowercase } else { listed }
    } else if listed == lowercase
        and slot.position.needs_capital
        and (is_alone or (slot.at == entry.start and slot.word.gap is not :title)) {
          capitalized
        } else {
          listed
        }

  is_label = slot.word.label is not none
  if entry.is_one_word() and is_label { return Choice { spelling: lowercase } }

  var choice = Choice { spelling: entry.spelling_at(slot.at) }
  may_open = slot.at == entry.start and slot.word.gap is not :title and not is_label
  if entry.is_one_word() or may_open { choice.place(slot.position) }
  choice
}
