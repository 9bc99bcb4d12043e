// Finds the phrases that the samples know in a flattened text, and settles which of several
// overlapping ones decides a word.

import ./counts { Counts, Tally, Topic }
import ./spelling { Spelling, lowercase }
import ./words { Word }

// A longer name is covered by the overlapping phrases that it's made of.
pub const longest = 3

// The words from `start` up to `end`, and the forms that the samples gave them.
pub data Phrase { start: Size, end: Size, tally: read Tally }

// Returns none if the words aren't all neighbors.
pub fn key_of(words: [Word]) -> Text? {
  if words[1..].any(word => not word.gap.joins_neighbors()) { return none }
  words.map(word => word.key[..]).join(" ")
}

// Whether the first two words were only seen together with capitals at the start of a sentence.
// That could be a name, as "New York" is, or not, as with "In Paris".
pub fn may_be_name(counts: Counts, words: [Word]) -> Bool {
  words.size >= 2
    and key_of(words[..2]) is some(key)
    and counts.get(:opening_name(key)) is not none
    and counts.get(:phrase(key)) is none
}

pub fn starting_at(counts: Counts, words: [Word], start: Size) -> List<Phrase> {
  from counts

  var found = List<Phrase>()
  for end in start + 2..=min(start + longest, words.size) {
    key = key_of(words[start..end]) else break
    if counts.get(:phrase(key)) is some(tally) { found.push(Phrase { start, end, tally }) }
  }

  found
}

// `covering` is the known phrases that a title, word number `at`, is in. They're returned without
// the sightings in which that title was discounted, so that those can't outvote running text.
pub fn with_firm_title(
  counts: Counts,
  words: [Word],
  covering: [Phrase],
  at: Size,
) -> List<Phrase> {
  from counts

  var found = List<Phrase>()
  for phrase in covering {
    key = key_of(words[phrase.start..phrase.end]) else panic("a phrase's words are neighbors")

    // A phrase's last word is never discounted.
    topic: Topic = if at + 1 == phrase.end {
      :phrase(key)
    } else {
      :firm_title(key, at - phrase.start)
    }

    if counts.get(topic) is some(tally) {
      found.push(Phrase { start: phrase.start, end: phrase.end, tally })
    }
  }

  found
}

// `covering` is the known phrases that one word is in. A phrase gives way to a longer one that
// contains it, so "white house paint" beats "White House". Among the rest a name comes first, so
// "New York" beats "in the new". Then come the longer, the commoner and the earlier.
pub fn strongest(covering: [Phrase]) -> read Phrase? {
  covering.min_by(
    phrase => (
      phrase.is_inside(covering),
      not phrase.is_name(),
      phrase.start - phrase.end,
      -phrase.tally.favorite().times,
    )
  )
}

// The spelling that this phrase usually gives the text's word number `at`.
pub fn Phrase.spelling_at(self, at: Size) -> read Spelling { @tally.favorite().form[at - @start] }

pub fn Phrase.is_name(self) -> Bool {
  @tally.favorite().form.count(spelling => spelling != lowercase) >= 2
}

// Whether a longer one of `others` contains this phrase.
pub fn Phrase.is_inside(self, others: [Phrase]) -> Bool {
  others.any(
    other => other.start <= @start and @end <= other.end and other.end - other.start > @end - @start
  )
}
