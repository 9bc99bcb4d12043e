// Finds the phrases that the samples know in a flattened text, and settles which of several
// overlapping ones decides a word.

import ./capacity { max_list_size }
import ./counts { Counts, Tally, Topic }
import ./spelling { Spelling, lowercase }
import ./words { Word }

// A longer name is covered by the overlapping phrases that it's made of.
pub const longest = 3

// The words from `start` up to `end`, and the forms that the samples gave them.
pub data Phrase { start: Size, end: Size, tally: read Tally }

pub spec fn are_neighbors(words: [Word]) -> Bool {
  every at in 1..words.size { words[at].gap is :space | :title }
}

pub spec fn joined_keys(words: [Word]) -> [u8] { words.map(word => word.key.bytes).join(" ") }

pub proof fn keys_come_apart(words: [Word]) {
  require 2 <= words.size <= 3
  claim joined_keys(words).parts(' ') == words.map(word => word.key.bytes)

  if words.size == 3 {
    prove words.map(word => word.key.bytes)
      == [words[0].key.bytes, words[1].key.bytes, words[2].key.bytes]
  }
}

// The phrase from `start` up to `end` if the samples know it, and otherwise nothing.
pub spec fn known(counts: Counts, words: [Word], start: Int, end: Int) -> [Phrase] {
  claim result.all(phrase => phrase.start == start and phrase.end == end)

  if not (0 <= start <= end <= words.size <= max_list_size and are_neighbors(words[start..end])) {
    return []
  }

  key = joined_keys(words[start..end])
  if not (is_utf8(key) and key.size <= max_list_size) { return [] }
  if counts.get(:phrase(key)) is some(tally) { [Phrase { start, end, tally }] } else { [] }
}

// Every known phrase that word number `at` is in, in order.
pub spec fn covering(counts: Counts, words: [Word], at: Int) -> [Phrase] {
  known(counts, words, at - 2, at + 1)
    + known(counts, words, at - 1, at + 1)
    + known(counts, words, at - 1, at + 2)
    + known(counts, words, at, at + 2)
    + known(counts, words, at, at + 3)
}

pub proof fn covers_no_unseen_word(counts: Counts, words: [Word], at: Size) {
  claim if at < words.size and counts.lacks(words[at].key) { covering(counts, words, at) == [] }

  if at < words.size and counts.lacks(words[at].key) {
    prove every start in at - 2..=at {
      every end in max(start + 2, at + 1)..=start + 3 { known(counts, words, start, end) == [] }
    } by {
      is_unknown(counts, words, start, end, at)
    }
  }
}

proof fn is_unknown(counts: Counts, words: [Word], start: Int, end: Int, at: Int) {
  require 0 <= at < words.size,
    start <= at < end,
    2 <= end - start <= 3,
    counts.lacks(words[at].key)
  claim known(counts, words, start, end) == []

  if 0 <= start and end <= words.size { keys_come_apart(words[start..end]) }
}

// Turns the phrases that the word before was in into those that word number `at` is in.
pub fn move_on(edit found: List<Phrase>, counts: Counts, words: [Word], at: Size) {
  from counts

  proved require identical(found, covering(counts, words, at - 1))
  claim identical(found, covering(counts, words, at))

  spec a = known(counts, words, at - 3, at)
  spec b = known(counts, words, at - 2, at)
  spec c = known(counts, words, at - 2, at + 1)
  spec d = known(counts, words, at - 1, at + 1)
  spec e = known(counts, words, at - 1, at + 2)
  prove identical(found, a + b + c + d + e)
  prove (a + b).all(phrase => phrase.end == at) and (c + d + e).all(phrase => phrase.end > at)
  found.retain(phrase => at < phrase.end)
  prove identical(found, c + d + e)
  found.append(starting_at(counts, words, at))
}

// Returns none if the words aren't all neighbors.
pub fn key_of(words: [Word]) -> Text? {
  claim (result is not none) == are_neighbors(words)
  claim if result is some(key) { key == joined_keys(words) }

  if words[1..].any(word => not word.gap.joins_neighbors()) { return none }
  words.map(word => word.key[..]).join(" ")
}

// Whether the neighbors with these keys were only seen together with capitals at the start of a
// sentence. That could be a name, as "New York" is, or not, as with "In Paris".
pub fn may_be_name(counts: Counts, first: Str, second: Str) -> Bool {
  key = "{first} {second}"
  counts.get(:opening_name(key)) is not none and counts.get(:phrase(key)) is none
}

pub fn starting_at(counts: Counts, words: [Word], start: Size) -> List<Phrase> {
  from counts
  claim result == known(counts, words, start, start + 2) + known(counts, words, start, start + 3)

  var found = List<Phrase>()
  for end in start + 2..=min(start + longest, words.size) {
    invariant found == if end == start + 2 { [] } else { known(counts, words, start, start + 2) }

    key = key_of(words[start..end]) else break
    prove are_neighbors(words[start..end]) and key == joined_keys(words[start..end])
    if counts.get(:phrase(key)) is some(tally) { found.push(Phrase { start, end, tally }) }
  }

  found
}

// The phrase with a tally that only counts word number `at` in running text, or else nothing.
pub spec fn firm_version(counts: Counts, words: [Word], phrase: Phrase, at: Size) -> [Phrase] {
  if not (phrase.start <= phrase.end <= words.size) { return [] }
  key = joined_keys(words[phrase.start..phrase.end])
  if not (is_utf8(key) and key.size <= max_list_size) { return [] }
  tally = if at + 1 == phrase.end {
    counts.get(:phrase(key))
  } else if phrase.start <= at {
    counts.get(:firm_title(key, at - phrase.start))
  } else {
    none
  }

  if tally is some(firm) {
    [Phrase { start: phrase.start, end: phrase.end, tally: firm }]
  } else {
    []
  }
}

pub spec fn firm_versions(counts: Counts, words: [Word], covering: [Phrase], at: Size) -> [Phrase] {
  last = covering.last() else return []
  firm_versions(counts, words, covering[..covering.size - 1], at)
    + firm_version(counts, words, last, at)
}

// `covering` is the known phrases that a title, word number `at`, is in. They're returned without
// the sightings in which that title was discounted, so that those can't outvote running text.
pub fn with_firm_title(
  counts: Counts,
  words: [Word],
  covering: [Phrase],
  at: Size,
) -> List<Phrase> {
  from counts
  claim result == firm_versions(counts, words, covering, at)

  var found = List<Phrase>()
  for done, phrase in covering {
    invariant found == firm_versions(counts, words, covering[..done], at)

    key = key_of(words[phrase.start..phrase.end]) else panic("a phrase's words are neighbors")

    // A title that ends a phrase is never discounted.
    topic: Topic = if at + 1 == phrase.end {
      :phrase(key)
    } else {
      :firm_title(key, at - phrase.start)
    }

    if counts.get(topic) is some(tally) {
      found.push(Phrase { start: phrase.start, end: phrase.end, tally })
    }
  }

  found
}

// `covering` is the known phrases that one word is in. A phrase gives way to a longer one that
// contains it, so "white house paint" beats "White House". Among the rest a name comes first, so
// "New York" beats "in the new". Then come the longer, the commoner and the earlier.
pub fn strongest(covering: [Phrase]) -> read Phrase? {
  claim (result is none) == covering.is_empty()
  claim if result is some(winner) { wins(winner, covering) }

  covering.min_by(
    phrase => (
      phrase.is_inside(covering),
      not phrase.is_name(),
      phrase.start - phrase.end,
      -phrase.tally.favorite().times,
    )
  )
}

// Whether `winner` beats every phrase before it in `covering`, and none after it beats it.
pub spec fn wins(winner: Phrase, covering: [Phrase]) -> Bool {
  any at, phrase in covering {
    phrase == winner
      and (every earlier in 0..at { beats(phrase, covering[earlier], covering) })
      and every other in covering { not beats(other, phrase, covering) }
  }
}

pub spec fn beats(one: Phrase, other: Phrase, covering: [Phrase]) -> Bool {
  if gives_way(one, covering) != gives_way(other, covering) { return gives_way(other, covering) }
  if one.is_name() != other.is_name() { return one.is_name() }
  if one.end - one.start != other.end - other.start {
    return one.end - one.start > other.end - other.start
  }

  one.tally.favorite().times > other.tally.favorite().times
}

pub spec fn gives_way(phrase: Phrase, covering: [Phrase]) -> Bool {
  any other in covering {
    other.start <= phrase.start
      and phrase.end <= other.end
      and (other.start < phrase.start or phrase.end < other.end)
  }
}

// The spelling that this phrase usually gives the text's word number `at`.
pub fn Phrase.spelling_at(self, at: Size) -> read Spelling { @tally.favorite().form[at - @start] }

pub fn Phrase.is_name(self) -> Bool {
  @tally.favorite().form.count(spelling => spelling != lowercase) >= 2
}

// Whether a longer one of `others` contains this phrase.
pub fn Phrase.is_inside(self, others: [Phrase]) -> Bool {
  claim result == gives_way(self, others)

  others.any(
    other => other.start <= @start and @end <= other.end and other.end - other.start > @end - @start
  )
}
