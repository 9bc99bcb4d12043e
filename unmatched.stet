// Chooses the spelling of a word that's in no address and that no entry matches, from its known
// phrases or its habit.

part of choices

// The final choice, with any capital that the word's position calls for.
fn choose_unmatched(counts: Counts, slot: Slot) -> Choice {
  // Whatever lies between two words of a known phrase, the second is spelled as a phrase has it.
  claim if slot.covering.any(phrase => phrase.start < slot.at) {
    any phrase in slot.covering { result.spelling.stem == phrase.spelling_at(slot.at) }
  }

  // The strongest phrase decides. Only a position that no phrase spans can add a capital to it.
  claim if phrases.strongest(slot.covering) is some(winner) {
    result.spelling.stem == winner.spelling_at(slot.at)
      or (winner.spelling_at(slot.at) == lowercase
        and result.spelling.stem == capitalized
        and slot.word.gap is :opening | :title | :stop(_)
        and slot.covering.all(phrase => phrase.start >= slot.at))
  }

  claim if slot.covering.is_empty() and counts.lacks(slot.word.key) {
    result.doubt == :unknown_word
  }

  claim result.spelling.ending == lowercase

  // With no phrase, a label is in lowercase wherever it stands, and has no doubt but
  // `:unknown_word`.
  claim if slot.covering.is_empty() and slot.word.label is not none {
    result.spelling.stem == lowercase and result.doubt is none | some(:unknown_word)
  }

  // For any other word with no phrase, running text decides, and only its position adds a capital.
  claim if slot.covering.is_empty()
      and slot.word.label is none
      and (counts.get(:word(slot.word.key)) else counts.get(:name_part(slot.word.key)))
        is some(tally) {
    result.spelling.stem == tally.favorite().form[0]
      or (tally.favorite().form[0] == lowercase
        and result.spelling.stem == capitalized
        and slot.word.gap is :opening | :title | :stop(_))
  }

  // Any other word after a title has a capital, unless it's "and", "or" or a label.
  claim if slot.word.gap is :title
      and slot.word.label is none
      and slot.word.key is not "and" | "or"
      and slot.covering.all(phrase => phrase.start >= slot.at) {
    result.spelling.stem != lowercase
  }

  if slot.covering.is_empty() and slot.word.label is not none {
    return choose_label(counts, slot.word.key)
  }

  var choice = choose_by_phrase_or_habit(counts, slot)
  if choice.spelling.stem == lowercase
      and slot.next_key is some(next)
      and phrases.may_be_name(counts, slot.word.key, next) {
    choice.add_rival(capitalized, :weak_evidence)
  }

  if not slot.is_tied_to_previous() { choice.place(slot.position) }
  choice
}

// The "i" of "(i)" isn't the word "I", so that word's habit raises no doubt about it.
fn choose_label(counts: Counts, key: Str) -> Choice {
  is_known = is_seen(counts, key) or counts.get(:lettered_label(key)) is not none
  if is_known { Choice.of(lowercase) } else { guess(counts, key) }
}

// How the samples spell the word, before its position has a say.
fn choose_by_phrase_or_habit(counts: Counts, slot: Slot) -> Choice {
  // Habits have no say in the spelling of a word that's in a known phrase.
  claim slot.covering.is_empty()
    or any phrase in slot.covering { result.spelling.stem == phrase.spelling_at(slot.at) }
  claim if phrases.strongest(slot.covering) is some(winner) {
    result.spelling.stem == winner.spelling_at(slot.at)
  }

  // Otherwise running text decides, whatever was seen in openings and headings.
  claim if slot.covering.is_empty()
      and (counts.get(:word(slot.word.key)) else counts.get(:name_part(slot.word.key)))
        is some(tally) {
    result.spelling.stem == tally.favorite().form[0]
  }

  // Each other spelling there is a rival, unless the chosen one is four times as common.
  claim if slot.covering.is_empty()
      and (counts.get(:word(slot.word.key)) else counts.get(:name_part(slot.word.key)))
        is some(tally) {
    every count in tally.counts {
      if 0 <= tally.favorite().times < 4 * count.times and count.form is [other] {
        result.allows(FullSpelling { stem: other })
      }
    }
  }

  claim result.spelling.ending == lowercase

  // A word that was never seen is always in doubt.
  claim if slot.covering.is_empty()
      and counts.get(:word(slot.word.key)) is none
      and counts.get(:name_part(slot.word.key)) is none
      and counts.get(:discounted(slot.word.key)) is none {
    result.doubt == :unknown_word
  }

  habit = habit_of(counts, slot.word.key)
  phrase = phrases.strongest(slot.covering) else return habit
  choice_from_phrase(slot, phrase, habit.spelling.stem)
}

// `phrase` is the word's strongest, and `habit` is how the word is spelled apart from its phrases.
fn choice_from_phrase(slot: Slot, phrase: Phrase, habit: Spelling) -> Choice {
  claim result.spelling.stem == phrase.spelling_at(slot.at) and result.spelling.ending == lowercase

  times = phrase.tally.favorite().times
  var choice = Choice.of(phrase.spelling_at(slot.at))
  for other in slot.covering {
    // A name explains its capitals, so an ordinary phrase that overlaps it is no challenge. Nor is
    // a phrase that gave way to a longer one, unless the winner was only seen once.
    is_challenger = if other.is_inside(slot.covering) {
      times == 1
    } else {
      other.is_name() or not phrase.is_name()
    }

    if not is_challenger { continue }
    choice.weigh_rivals(times, other.tally, slot.at - other.start)
  }

  if times == 1 and not phrase.is_name() { choice.add_rival(habit, :rare_phrase) }
  choice
}

fn habit_of(counts: Counts, key: Str) -> Choice {
  in_names = counts.get(:name_part(key))
  tally = counts.get(:word(key)) else {
    return if in_names is some(names) { habit_from_names(names) } else { guess(counts, key) }
  }

  favorite = tally.favorite()
  var choice = Choice.of(favorite.form[0])
  choice.weigh_rivals(favorite.times, tally, 0)

  // "smith" is doubtful if it's mostly seen in "John Smith".
  if in_names is some(names) and names.favorite().times > favorite.times {
    choice.weigh_rivals(names.favorite().times, names, 0)
  }

  choice
}

// Nothing tells "York" from "New" when both were only seen in "New York".
fn habit_from_names(names: Tally) -> Choice {
  var choice = Choice.of(names.favorite().form[0])
  choice.weigh_rivals(names.favorite().times, names, 0)
  choice.add_rival(lowercase, :weak_evidence)
  choice
}

// The choice for a word that was never seen in running text.
fn guess(counts: Counts, key: Str) -> Choice {
  hints = counts.get(:discounted(key)) else return Choice {
    spelling: FullSpelling { stem: lowercase },
    doubt: :unknown_word,
    rivals: [FullSpelling { stem: capitalized }],
  }

  guess_from_hints(hints)
}

fn guess_from_hints(hints: Tally) -> Choice {
  // An opening or a heading explains one leading capital, but not "NASA" or "iPhone".
  hint = hints.favorite().form[0]
  var choice = Choice.of(if hint == capitalized { lowercase } else { hint })
  for count in hints.counts { choice.add_rival(count.form[0], :weak_evidence) }
  choice.add_rival(lowercase, :weak_evidence)
  choice
}
