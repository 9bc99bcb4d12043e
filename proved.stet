// The rules that compare two calls.

import unicode
import ./capitals { Lines, Restorer }
import ./choices
import ./counts { Seen, Topic, batches_commute, same_tally, with_sightings }
import ./glossary { Passage }
import ./samples { could_teach, has_word, sightings_in }
import ./spelling { has_cased_letter }
import ./words

// Two texts that differ only in case get the same text back, with the same doubts.
pub proof fn input_case_has_no_effect(restorer: Restorer, one: Str, other: Str, lines: Lines) {
  require unicode.equals_no_case(one, other)
  claim if restorer.restore(one, lines) returns first
      and restorer.restore(other, lines) returns second {
    first == second
  }
}

// With the same glossaries, the same documents in any order get the same text back, with the same
// doubts.
pub proof fn sample_order_has_no_effect(
  glossaries: [Text],
  one: [Text],
  other: [Text],
  text: Str,
  lines: Lines,
) {
  require is_permutation(one, other)
  claim if taught(glossaries, one).restore(text, lines) returns first
      and taught(glossaries, other).restore(text, lines) returns second {
    first == second
  }

  if taught(glossaries, one) returns a and taught(glossaries, other) returns b {
    prove every topic: Topic { a.counts.seen(topic) == b.counts.seen(topic) } by {
      samples_commute(topic, one, other)
    }

    only_tallies_matter(a, b, text, lines)
  }
}

// A word that none of the documents has is marked as unknown, if it has a letter with case and no
// entry matches it.
pub proof fn unknown_word_is_marked(
  glossaries: [Text],
  documents: [Text],
  text: Str,
  lines: Lines,
  word: words.Word,
  at: Size,
) {
  require every document in documents { not has_word(document, word.key) }
  claim if taught(glossaries, documents) returns restorer
      and restorer.restore(text, lines) returns restored
      and unicode.fold_simple(text) returns flat
      and words.split(flat, lines).get(at) == word
      and restorer.glossary.matches(Passage.new(flat, lines)) returns matches
      and (glossaries.is_empty() or matches.all(one => not (one.start <= at < one.end)))
      and flat.slice(word.start, word.end) is some(letters)
      and has_cased_letter(letters) {
    restored.marks_as_unknown(flat, word)
  }

  if taught(glossaries, documents) returns restorer { prove restorer.counts.lacks(word.key) }
}

pub fn taught(glossaries: [Text], documents: [Text]) -> Restorer {
  claim every topic: Topic { result.counts.seen(topic) == seen_in(documents, topic) }
  claim every topic: Topic {
    result.counts.get(topic) is none or any document in documents { could_teach(document, topic) }
  }

  claim listing(glossaries) returns _ and identical(result.glossary, listing(glossaries).glossary)

  var restorer = listing(glossaries)
  for document in documents { restorer.learn(document) }

  restorer
}

fn listing(glossaries: [Text]) -> Restorer {
  claim identical(result.counts, Restorer.new().counts)
  claim if glossaries.is_empty() { result.glossary.is_empty() }

  var restorer = Restorer.new()
  for entries in glossaries { restorer.add_glossary(entries) }

  restorer
}

spec fn seen_in(documents: [Text], topic: Topic) -> [Seen] {
  last = documents.last() else return []
  with_sightings(seen_in(documents[..documents.size - 1], topic), topic, sightings_in(last))
}

proof fn only_tallies_matter(one: Restorer, other: Restorer, text: Str, lines: Lines) {
  require every topic: Topic { one.counts.seen(topic) == other.counts.seen(topic) }
  require identical(one.glossary, other.glossary)
  claim if one.restore(text, lines) returns first and other.restore(text, lines) returns second {
    first == second
  }

  // Counts with the same history give the same tallies, which are all that choosing reads.
  prove every topic: Topic { one.counts.get(topic) == other.counts.get(topic) } by {
    same_tally(one.counts, other.counts, topic)
  }

  if unicode.fold_simple(text) returns flat
      and Passage.new(flat, lines) returns passage
      and one.glossary.matches(passage) returns matches {
    choices.only_tallies_matter(one.counts, other.counts, passage.words, matches)
  }
}

proof fn samples_commute(topic: Topic, one: [Text], other: [Text]) {
  require is_permutation(one, other)
  decreases one.size
  claim seen_in(one, topic) == seen_in(other, topic)

  if one.last() is some(last) {
    if other.find(last) is some(at) {
      could_come_last(topic, other, at)
      samples_commute(topic, one[..one.size - 1], other.without(at))
    }
  }
}

proof fn could_come_last(topic: Topic, documents: [Text], at: Int) {
  require 0 <= at < documents.size
  claim seen_in(documents, topic)
    == with_sightings(seen_in(documents.without(at), topic), topic, sightings_in(documents[at]))

  end = documents.size - 1
  if at < end {
    could_come_last(topic, documents[..end], at)
    batches_commute(
      seen_in(documents[..end].without(at), topic),
      topic,
      sightings_in(documents[at]),
      sightings_in(documents[end]),
    )
  }
}
