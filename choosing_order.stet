// The proof that a choice depends only on each topic's tally, and so not on the order of counting.

part of choices

// Choosing can't tell in which order the topics were first counted.
pub proof fn only_tallies_matter(one: Counts, other: Counts, words: [Word], matches: [Match]) {
  require every topic: Topic { one.get(topic) == other.get(topic) }
  claim if choose_all(one, words, matches) returns first
      and choose_all(other, words, matches) returns second {
    first == second
  }

  if choose_all(one, words, matches) returns first
      and choose_all(other, words, matches) returns second {
    prove every at in 0..words.size { first[at] == second[at] } by {
      prove phrases.covering(one, words, at) == phrases.covering(other, words, at)
      same_word(
        one,
        other,
        words,
        phrases.covering(one, words, at),
        glossary.covering(matches, at),
        at,
      )
    }
  }
}

proof fn same_word(
  one: Counts,
  other: Counts,
  words: [Word],
  covering: [Phrase],
  matches: [Match],
  at: Size,
) {
  require every topic: Topic { one.get(topic) == other.get(topic) }
  claim if choose_word(one, words, covering, matches, at) returns first
      and choose_word(other, words, covering, matches, at) returns second {
    first == second
  }

  same_position(one, other, words, at)
  same_firm(one, other, words, covering, at)
  same_in_place(one, other, words, covering, at)
  if phrases.with_firm_title(one, words, covering, at) returns firm {
    same_in_place(one, other, words, firm, at)
  }
}

proof fn same_firm(one: Counts, other: Counts, words: [Word], covering: [Phrase], at: Size) {
  require every topic: Topic { one.get(topic) == other.get(topic) }
  claim phrases.firm_versions(one, words, covering, at)
    == phrases.firm_versions(other, words, covering, at)

  if covering.size > 0 {
    same_firm(one, other, words, covering[..covering.size - 1], at)
  }
}

proof fn same_in_place(one: Counts, other: Counts, words: [Word], covering: [Phrase], at: Size) {
  require every topic: Topic { one.get(topic) == other.get(topic) }
  claim if choose_in_place(one, words, covering, at) returns first
      and choose_in_place(other, words, covering, at) returns second {
    first == second
  }

  if at < words.size { same_choice(one, other, words[at].key, covering, at) }
  same_position(one, other, words, at)
}

proof fn same_choice(one: Counts, other: Counts, key: Str, covering: [Phrase], at: Size) {
  require every topic: Topic { one.get(topic) == other.get(topic) }
  claim if choose(one, key, covering, at) returns first
      and choose(other, key, covering, at) returns second {
    first == second
  }
}

proof fn same_position(one: Counts, other: Counts, words: [Word], at: Size) {
  require every topic: Topic { one.get(topic) == other.get(topic) }
  claim if position_of(one, words, at) returns first
      and position_of(other, words, at) returns second {
    first == second
  }

  if words.get(at)?.gap is some(:stop(stop)) { same_openings(one, other, stop) }
}
