// The proof that a choice depends only on each topic's tally, and so not on the order of counting.

part of choices

// Choosing can't tell in which order the topics were first counted.
pub proof fn only_tallies_matter(one: Counts, other: Counts, words: [Word], matches: [Match]) {
  require every topic: Topic { one.get(topic) == other.get(topic) }
  claim if choose_all(one, words, matches) returns first
      and choose_all(other, words, matches) returns second {
    first == second
  }

  if choose_all(one, words, matches) returns first
      and choose_all(other, words, matches) returns second {
    prove every at in 0..words.size { first[at] == second[at] } by {
      prove phrases.covering(one, words, at) == phrases.covering(other, words, at)
      same_position(one, other, words, at)
      if slot_of(one, words, phrases.covering(one, words, at), at) returns slot {
        same_word(one, other, words, slot, glossary.covering(matches, at))
      }
    }
  }
}

proof fn same_word(one: Counts, other: Counts, words: [Word], slot: Slot, matches: [Match]) {
  require every topic: Topic { one.get(topic) == other.get(topic) }
  claim if choose_with_firm_title(one, words, slot, matches) returns first
      and choose_with_firm_title(other, words, slot, matches) returns second {
    first == second
  }

  same_firm(one, other, words, slot.covering, slot.at)
  same_unmatched(one, other, slot)
  if phrases.with_firm_title(one, words, slot.covering, slot.at) returns firm {
    same_unmatched(one, other, Slot { ..slot, covering: firm })
  }
}

proof fn same_firm(one: Counts, other: Counts, words: [Word], covering: [Phrase], at: Size) {
  require every topic: Topic { one.get(topic) == other.get(topic) }
  claim phrases.firm_versions(one, words, covering, at)
    == phrases.firm_versions(other, words, covering, at)

  if covering.size > 0 {
    same_firm(one, other, words, covering[..covering.size - 1], at)
  }
}

proof fn same_unmatched(one: Counts, other: Counts, slot: Slot) {
  require every topic: Topic { one.get(topic) == other.get(topic) }
  claim if choose_unmatched(one, slot) returns first
      and choose_unmatched(other, slot) returns second {
    first == second
  }

  same_phrase_or_habit(one, other, slot)
}

proof fn same_phrase_or_habit(one: Counts, other: Counts, slot: Slot) {
  require every topic: Topic { one.get(topic) == other.get(topic) }
  claim if choose_by_phrase_or_habit(one, slot) returns first
      and choose_by_phrase_or_habit(other, slot) returns second {
    first == second
  }
}

proof fn same_position(one: Counts, other: Counts, words: [Word], at: Size) {
  require every topic: Topic { one.get(topic) == other.get(topic) }
  claim if position_of(one, words, at) returns first
      and position_of(other, words, at) returns second {
    first == second
  }

  if words.get(at)?.gap is some(:stop(stop)) { same_openings(one, other, stop) }
}
