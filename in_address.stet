// Chooses the spelling of a word that's in an email or a web address. It gets no Slot, so nothing
// here is told where the word stands in its sentence, and that can't give it a capital.

part of choices

// `covering` and `matches` are the known phrases and the matches that word number `at` is in.
fn choose_in_address(
  counts: Counts,
  key: Str,
  covering: [Phrase],
  matches: [Match],
  at: Size,
) -> Choice {
  // The word is small, unless its strongest phrase has a capital for it. Then that phrase decides,
  // or else a strongest match that has two or more words.
  claim if phrases.strongest(covering) is some(phrase) and phrase.spelling_at(at) != lowercase {
    if glossary.strongest(matches) is some(winner) and winner.end - winner.start != 1 {
      result.spelling.stem == winner.listed_at(at).stem
    } else {
      result.spelling.stem == phrase.spelling_at(at)
    }
  } else {
    result.spelling.stem == lowercase
  }

  claim if result.spelling.stem == lowercase { result.spelling.ending == lowercase }

  // It's marked as a conflict just if an entry is overruled, and then that's offered.
  claim every entry in matches { result.allows(entry.listed_at(at)) }
  claim (result.doubt == :glossary_conflict)
    == any entry in matches { entry.listed_at(at) != result.spelling }

  // Its only other doubt is that the samples lack it.
  claim result.doubt is none | some(:glossary_conflict | :unknown_word)
  claim (result.doubt == :unknown_word)
    == (covering.is_empty()
      and matches.is_empty()
      and counts.get(:word(key)) is none
      and counts.get(:name_part(key)) is none
      and counts.get(:discounted(key)) is none)

  if covering.is_empty() and matches.is_empty() and not is_seen(counts, key) {
    return guess(counts, key)
  }

  // A word that stays small has a small ending too.
  stem = decide_in_address(covering, matches, at)
  var choice = Choice.of(stem)
  choice.heed_entries(
    matches,
    at,
    entry => entry.listed_at(at),
    keeps_ending_small: stem == lowercase,
  )
  choice
}

// The word is small unless a known phrase has a capital for it. Rule 3 of NOTES.md only lets an
// entry of two or more words outrank that.
fn decide_in_address(covering: [Phrase], matches: [Match], at: Size) -> Spelling {
  phrase = phrases.strongest(covering) else return lowercase
  if phrase.spelling_at(at) == lowercase { return lowercase }
  if glossary.strongest(matches) is some(winner) and not winner.is_one_word() {
    return winner.listed_at(at).stem
  }

  phrase.spelling_at(at)
}

// Wherever a word of an address stands, it's small or is spelled as a known phrase or an entry has
// it.
pub proof fn place_adds_no_capital(counts: Counts, words: [Word], matches: [Match], at: Size) {
  require at < words.size, words[at].is_in_address
  claim if choose_all(counts, words, matches) returns chosen {
    spelling = chosen[at].spelling.stem
    known = phrases.covering(counts, words, at)
    firm = phrases.firm_versions(counts, words, known, at)
    spelling == lowercase
      or (any phrase in known + firm { spelling == phrase.spelling_at(at) })
      or any entry in glossary.covering(matches, at) { spelling == entry.listed_at(at).stem }
  }
}

// Whether `plain` is the same words with no address found among them.
spec fn is_without_addresses(plain: [Word], words: [Word]) -> Bool {
  plain.size == words.size
    and every at, word in words { plain[at] == Word { ..word, is_in_address: false } }
}

// A word outside an address is chosen as it would be if no address had been found.
pub proof fn other_word_is_unaffected(
  counts: Counts,
  words: [Word],
  plain: [Word],
  matches: [Match],
  at: Size,
) {
  require at < words.size, not words[at].is_in_address, is_without_addresses(plain, words)
  claim if choose_all(counts, words, matches) returns found
      and choose_all(counts, plain, matches) returns unfound {
    found[at] == unfound[at]
  }

  prove every start in at - 2..=at {
    every end in start + 2..=start + 3 {
      phrases.known(counts, words, start, end) == phrases.known(counts, plain, start, end)
    }
  }

  known = phrases.covering(counts, words, at)
  prove known == phrases.covering(counts, plain, at)
  same_firm_versions(counts, words, plain, known, at)
  same_slot(counts, words, plain, known, at)
}

proof fn same_keys(words: [Word], plain: [Word], start: Int, end: Int) {
  require is_without_addresses(plain, words)
  claim if 0 <= start <= end <= words.size {
    phrases.joined_keys(words[start..end]) == phrases.joined_keys(plain[start..end])
      and phrases.are_neighbors(words[start..end]) == phrases.are_neighbors(plain[start..end])
  }
}

proof fn same_firm_versions(
  counts: Counts,
  words: [Word],
  plain: [Word],
  covering: [Phrase],
  at: Size,
) {
  require is_without_addresses(plain, words)
  claim phrases.firm_versions(counts, words, covering, at)
    == phrases.firm_versions(counts, plain, covering, at)

  if covering.last() is some(last) {
    same_keys(words, plain, last.start, last.end)
    same_firm_versions(counts, words, plain, covering[..covering.size - 1], at)
  }
}

proof fn same_slot(counts: Counts, words: [Word], plain: [Word], covering: [Phrase], at: Size) {
  require at < words.size, not words[at].is_in_address, is_without_addresses(plain, words)
  claim if slot_of(counts, words, covering, at) returns first
      and slot_of(counts, plain, covering, at) returns second {
    identical(first, second)
  }
}
