// Keeps the user's names and terms, and finds them in a flattened text.

import unicode
import ./spelling { FullSpelling, spelling_of }
import ./stops
import ./words { Ending, Lines, Word }

// The entries are kept in a tree with a step for each word, so a search only visits those that
// agree with the text so far.
pub type Glossary {
  steps: Map<Step, Size> = Map(),                // The node that each step leads to.
  end_sizes: Map<Size, List<EndSizes>> = Map(),  // Each node at which an entry's words end.
  listings: Map<Ends, Set<Listing>> = Map(),
}

// From a node to the next word. `marks` is what lies before that word, unless it's an entry's first
// or a neighbor of the one before. `ending` is that of the one before, since only an entry's last
// word may leave it off.
data Step { node: Size, ending: Ending?, marks: Text?, key: Text }

// The node of an entry's last word, that word's ending, and the punctuation before the first word
// and after the last.
data Ends { node: Size, ending: Ending?, before: Text, after: Text }

// How many bytes of the text's punctuation to look up, and whether to look up its ending, so that
// entries needn't be tried one by one.
data EndSizes { has_ending: Bool, before: Size, after: Size }

// How an entry spells each of its words. An ending that it leaves off is in lowercase.
pub type Listing = List<FullSpelling>

// The words from `start` up to `end`, and how one entry spells them.
pub data Match { start: Size, end: Size, listing: read Listing }

// A text with its words.
pub type Passage { text: Str, pub readonly words: List<Word>, lines: Lines }

const root = 0

pub fn Passage.new(text: Str, lines: Lines) -> Passage {
  Passage { text, words: words.split(text, lines), lines }
}

pub fn Glossary.new() -> Glossary { Glossary {} }

// Adds the entry on each line of `text`.
pub fn Glossary.add(edit self, text: Str) {
  for line in text.lines() {
    entry = Passage.new(line, :wrapped)
    if not entry.words.is_empty() { @add_entry(entry) }
  }
}

fn Glossary.add_entry(edit self, line: Passage) {
  var node: Size = root
  for at in 0..line.words.size {
    unused = @steps.size + 1
    node = @steps.get_or_insert(line.step(node, at), unused)
  }

  ends = Ends {
    node,
    ending: line.words[line.words.size - 1].ending(line.text),
    before: line.marks_key_before(0).trim_start(),
    after: line.marks_key_before(line.words.size).trim_end(),
  }

  sizes = EndSizes {
    has_ending: ends.ending is not none,
    before: ends.before.size,
    after: ends.after.size,
  }

  @end_sizes.get_or_insert(node, []).push_unique(sizes)
  listing = line.words.map(word => FullSpelling {
    stem: spelling_of(line.text[word.start..word.end]),
    ending: spelling_of(word.ending_text(line.text)),
  })

  @listings.get_or_insert(ends, Set()).put(listing)
}

// Every match in the text that doesn't lie inside one with more words. They're in the text's order,
// and those of the very same words are sorted by case, so the entries' own order leaves no trace.
pub fn Glossary.matches(self, passage: Passage) -> List<Match> {
  from self
  claim are_in_order(result)
  claim if @is_empty() { result.is_empty() }

  var found = List<Match>()
  for start in 0..passage.words.size {
    invariant are_in_order(found) and found.all(one => one.start < start)

    (end, listings) = @longest_at(passage, start) else continue
    if found.last() is some(last) and end <= last.end { continue }
    for listing in listings { found.push(Match { start, end, listing }) }
  }

  found
}

pub spec fn Glossary.is_empty(self) -> Bool { @steps.is_empty() }

// Whether these are in the text's order, and none lies inside one with more words.
pub spec fn are_in_order(matches: [Match]) -> Bool {
  every later in 0..matches.size {
    every earlier in 0..later {
      a = matches[earlier]
      b = matches[later]
      (a.start < b.start and a.end < b.end) or (a.start == b.start and a.end == b.end)
    }
  }
}

// Where the longest matches that begin at word number `start` end, and their listings in order.
fn Glossary.longest_at(self, passage: Passage, start: Size) -> (Size, List<read Listing>)? {
  from self
  claim if @is_empty() { result is none }

  // Each path is a node that the words from `start` lead to, and the number of the next word.
  var paths: List<(Size, Size)> = [(try @steps.get(passage.step(root, start)), start + 1)]
  var longest: Size = start, listings = List<read Listing>()
  while paths.pop() is some((node, end)) {
    listed = @listings_at(passage, node, start, end)
    if not listed.is_empty() and end >= longest {
      if end > longest { listings.clear() }
      listings.append(listed)
      longest = end
    }

    if end == passage.words.size { continue }
    step = passage.step(node, end)
    if @steps.get(step) is some(next) { paths.push((next, end + 1)) }

    // "Pre- and" wraps just as "Coca-Cola" does, so the text could be either.
    if passage.follows_wrapped_hyphen(end)
        and @steps.get(Step { ..step, marks: "- " }) is some(next) {
      paths.push((next, end + 1))
    }
  }

  listings.sort_with((one, other) => wins_tie(one, other))
  listings.dedup()
  if listings.is_empty() { none } else { (longest, listings) }
}

// Both list the same words. The first stem that differs decides, and the endings only count if none
// does.
fn wins_tie(one: Listing, other: Listing) -> Bool {
  for at, spelling in one {
    if spelling.stem != other[at].stem { return spelling.stem < other[at].stem }
  }

  one < other
}

// The entries that end at `node`, and whose ends fit those of the words from `start` up to `end`.
fn Glossary.listings_at(
  self,
  passage: Passage,
  node: Size,
  start: Size,
  end: Size,
) -> List<read Listing> {
  from self

  end_sizes = @end_sizes.get(node) else return []
  var listings = List<read Listing>()
  for sizes in end_sizes {
    listed = @listings.get(passage.ends(node, start, end, sizes)) else continue
    for listing in listed { listings.push(listing) }
  }

  listings
}

// Those of `matches` that word number `at` is in. None lies inside another, so their ends are in
// order too.
pub fn covering(matches: [Match], at: Size) -> [Match] {
  claim if are_in_order(matches) { result == matches.filter(one => one.start <= at < one.end) }

  begun = matches[..matches.partition_point(one => one.start <= at)]
  begun[begun.partition_point(one => one.end <= at)..]
}

// The match with the most words wins, and then the first in the order of `Glossary.matches`.
pub fn strongest(covering: [Match]) -> read Match? {
  claim (result is none) == covering.is_empty()
  claim if result is some(winner) {
    any at, one in covering {
      one == winner
        and (every earlier in covering[..at] { earlier.end - earlier.start < one.end - one.start })
        and every other in covering { other.end - other.start <= one.end - one.start }
    }
  }

  covering.min_by(one => one.start - one.end)
}

pub fn Match.is_one_word(self) -> Bool { @end == @start + 1 }

// The spelling that the entry has for the text's word number `at`.
pub fn Match.listed_at(self, at: Size) -> read FullSpelling { @listing[at - @start] }

fn Passage.step(self, node: Size, at: Size) -> Step {
  is_plain = node == root or @follows_neighbor(at)
  Step {
    node,
    ending: if node == root { none } else { @words[at - 1].ending(@text) },
    marks: if is_plain { none } else { @marks_key_before(at) },
    key: @words[at].exact_key(@text),
  }
}

// An entry is written as in mid-sentence, so "9:30 Club" is the same where "9:30" may be a label.
fn Passage.follows_neighbor(self, at: Size) -> Bool {
  gap = @words[at].gap
  gap.joins_neighbors()
    or (gap is :stop(:time | :dotted_number)
      and @marks_key_before(at).chars.all(words.is_transparent))
}

fn Passage.follows_wrapped_hyphen(self, at: Size) -> Bool {
  @words[at].starts_line
    and @words[at].gap is :space
    and words.is_wrapped_hyphen(stops.plain(words.between(@text, @words, at)))
}

fn Passage.ends(self, node: Size, start: Size, end: Size, sizes: EndSizes) -> Ends {
  var ends = Ends { node, ending: none, before: "", after: "" }
  if sizes.has_ending { ends.ending = @words[end - 1].ending(@text) }
  if sizes.before > 0 {
    ends.before = @marks_key_before(start).last_bytes(sizes.before)
  }

  if sizes.after > 0 { ends.after = @marks_key_before(end).first_bytes(sizes.after) }
  ends
}

// What lies before word number `at`, or after the last word, in the form in which it's compared.
// Each run of white space becomes a space, or else a line break if no match may cross it. No entry
// has one of those.
fn Passage.marks_key_before(self, at: Size) -> Text {
  plain = stops.plain(unicode.fold_simple(words.between(@text, @words, at))).replace("’", "'")
  most_breaks = if @lines is :separate { 0 } else { 1 }
  var marks = "", rest = plain[..]
  while not rest.is_empty() {
    (signs, after_signs) = unicode.split_prefix_where(rest, c => not c.is_space())
    (space, after_space) = unicode.split_prefix_where(after_signs, c => c.is_space())
    marks.add(signs)
    if not space.is_empty() {
      marks.add(if space.count("\n") > most_breaks { "\n" } else { " " })
    }

    rest = after_space
  }

  marks
}
