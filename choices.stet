// Chooses a spelling for each word of a flattened text, and says which choices are doubtful.

part choosing_order, in_address, matched, unmatched

import ./counts { Counts, Tally, Topic, same_openings, topic_after }
import ./glossary { Match }
import ./phrases { Phrase }
import ./spelling { FullSpelling, Spelling, as_opening, capitalized, lowercase }
import ./words { Word, is_title }

pub type Reason =
  | unknown_word       // The samples don't have the word, or only as a label or in all capitals.
  | weak_evidence      // They only have it in openings, in headings or as part of other names.
  | mixed_usage        // They often spell it another way too.
  | rare_phrase        // A phrase that they have just once went against the word's habit.
  | unclear_opening    // The punctuation before the word may or may not begin a sentence.
  | glossary_conflict  // An entry that matches the word would have written it differently.

// `rivals` is the other spellings that could be right.
pub data Choice { spelling: FullSpelling, doubt: Reason? = none, rivals: List<FullSpelling> = [] }

// A choice with a small ending, and no doubt yet.
fn Choice.of(take stem: Spelling) -> Choice { Choice { spelling: FullSpelling { stem } } }

// Whether this is the chosen spelling, or else a rival that raises a doubt.
spec fn Choice.allows(self, spelling: FullSpelling) -> Bool {
  spelling == @spelling or (@doubt is not none and @rivals.has(spelling))
}

// Whether a word needs a capital because of what comes before it.
data Position { needs_capital: Bool, is_sure: Bool }

// The text's word number `at`, with its position and the known phrases that it's in. `next_key` is
// the key of the word after it, if the two are neighbors.
type Slot { at: Size, word: read Word, next_key: Str?, position: Position, covering: [Phrase] }
  // Only an opening, a title or a stop calls for a capital. A title spares just "and" and "or".
  claim if @position.needs_capital { @word.gap is :opening | :title | :stop(_) }
  claim if @word.gap is :title and @word.key is not "and" | "or" { @position.needs_capital }

// A spelling is beyond doubt once it's this many times as common as each of its rivals.
const decisive_lead = 4

// `matches` is all that the glossary found among `words`.
pub fn choose_all(counts: Counts, words: [Word], matches: [Match]) -> List<Choice> {
  claim every at, word in words {
    if counts.lacks(word.key) and glossary.covering(matches, at).is_empty() {
      result.get(at)?.doubt == :unknown_word
    }
  }

  // No known phrase is missed, and none is made up.
  claim result.size == words.size
  claim every at in 0..words.size {
    slot_of(counts, words, phrases.covering(counts, words, at), at) returns _
  }

  claim every at, choice in result {
    slot = slot_of(counts, words, phrases.covering(counts, words, at), at)
    matched = glossary.covering(matches, at)
    choose_with_firm_title(counts, words, slot, matched) returns _
      and choice == choose_with_firm_title(counts, words, slot, matched)
  }

  var choices = List<Choice>(), covering = List<Phrase>()
  for at in 0..words.size {
    invariant choices.size == at and covering == phrases.covering(counts, words, at - 1)

    phrases.move_on(edit covering, counts, words, at)
    proof phrases.covers_no_unseen_word(counts, words, at)
    slot = slot_of(counts, words, covering, at)
    choices.push(choose_with_firm_title(counts, words, slot, glossary.covering(matches, at)))
  }

  choices
}

fn slot_of(counts: Counts, words: [Word], covering: [Phrase], at: Size) -> Slot {
  from words, covering

  has_neighbor = at + 1 < words.size and words[at + 1].gap.joins_neighbors()
  Slot {
    at,
    word: words[at],
    next_key: if has_neighbor { words[at + 1].key[..] } else { none },
    position: position_of(counts, words, at),
    covering,
  }
}

// An opening "Dr. de Vries" only spells "Dr" where there's no running text for it to outvote.
fn choose_with_firm_title(counts: Counts, words: [Word], slot: Slot, matches: [Match]) -> Choice {
  spec key = slot.word.key
  claim if slot.covering.is_empty() and matches.is_empty() and counts.lacks(key) {
    result.doubt == :unknown_word
  }

  // A title that running text has is chosen from its firm sightings, and any other word from all.
  spec is_firm =
    is_title(key) and (counts.get(:word(key)) else counts.get(:name_part(key))) is not none
  claim if is_firm {
    firm_covering = phrases.with_firm_title(counts, words, slot.covering, slot.at)
    result == choose_by_kind(counts, Slot { ..slot, covering: firm_covering }, matches)
  }

  claim if not is_firm { result == choose_by_kind(counts, slot, matches) }

  if is_title(slot.word.key) and is_in_running_text(counts, slot.word.key) {
    firm = phrases.with_firm_title(counts, words, slot.covering, slot.at)
    choose_by_kind(counts, Slot { ..slot, covering: firm }, matches)
  } else {
    choose_by_kind(counts, slot, matches)
  }
}

// Each of the three kinds of word has a file of its own. `matches` is those that the word is in.
fn choose_by_kind(counts: Counts, slot: Slot, matches: [Match]) -> Choice {
  claim if slot.word.is_in_address {
    result == choose_in_address(counts, slot.word.key, slot.covering, matches, slot.at)
  } else if matches.is_empty() {
    result == choose_unmatched(counts, slot)
  } else {
    result == choose_matched(slot, matches)
  }

  if slot.word.is_in_address {
    return choose_in_address(counts, slot.word.key, slot.covering, matches, slot.at)
  }

  if matches.is_empty() { choose_unmatched(counts, slot) } else { choose_matched(slot, matches) }
}

fn is_in_running_text(counts: Counts, key: Str) -> Bool {
  counts.get(:word(key)) is not none or counts.get(:name_part(key)) is not none
}

// Whether the samples have the word other than as a label.
fn is_seen(counts: Counts, key: Str) -> Bool {
  is_in_running_text(counts, key) or counts.get(:discounted(key)) is not none
}

// A phrase that holds the word before this one already shows what follows that word.
fn Slot.is_tied_to_previous(self) -> Bool { @covering.any(phrase => phrase.start < @at) }

fn position_of(counts: Counts, words: [Word], at: Size) -> Position {
  // After a line's prefix, only the samples can begin a sentence, or settle the doubt.
  claim if words[at].gap is :stop(kind) and kind is :dotted_number | :list_label | :time {
    seen_small = counts.get(:after(kind, ""))?.times([lowercase]) else 0
    result.needs_capital == (counts.openings_after(kind) > seen_small)
      and (counts.openings_after(kind) != 0 or seen_small != 0 or not result.is_sure)
  }

  stop = match words[at].gap {
    :space | :pause | :aside => return Position { needs_capital: false, is_sure: true }
    :opening => return Position { needs_capital: true, is_sure: true }
    :title => return Position { needs_capital: not joins_titles(words[at].key), is_sure: true }
    :stop(stop) => stop
  }

  tally = counts.get(topic_after(stop, words[at - 1].key))
  opens = if stop.follows_prefix {
    counts.openings_after(stop)
  } else {
    tally?.times([capitalized]) else 0
  }

  continues = tally?.times([lowercase]) else 0
  if opens == 0 and continues == 0 {
    return Position { needs_capital: stop.usually_opens, is_sure: stop is :period }
  }

  (usual, unusual) = if stop.usually_opens { (opens, continues) } else { (continues, opens) }
  if usual >= unusual {
    Position { needs_capital: stop.usually_opens, is_sure: is_decisive(usual, unusual) }
  } else {
    // One sighting overrules the usual meaning, but it could be a slip.
    is_sure = unusual > 1 and is_decisive(unusual, usual)
    Position { needs_capital: not stop.usually_opens, is_sure }
  }
}

// In "Mr. and Mrs. Smith", the name is still to come.
fn joins_titles(key: Str) -> Bool { key is "and" | "or" }

// Adds the capital that a word's position calls for.
fn Choice.place(edit self, position: Position) {
  claim @spelling
    == if position.needs_capital and old @spelling.stem == lowercase {
      (old @spelling).with_stem(capitalized)
    } else {
      old @spelling
    }

  claim old @doubt is none or @doubt == old @doubt

  opening = as_opening(@spelling.stem)
  rival = if position.needs_capital { replace(edit @spelling.stem, opening) } else { opening }
  if not position.is_sure {
    @add_rival(rival, :unclear_opening)
  } else if position.needs_capital {
    @rivals = @rivals.map(other => other.with_stem(as_opening(other.stem)))
  }
}

// Adds each spelling of word number `place` in `tally` that isn't far rarer than `times`.
fn Choice.weigh_rivals(edit self, times: Int, tally: Tally, place: Int) {
  claim @spelling == old @spelling
  claim every count in tally.counts {
    if 0 <= times < 4 * count.times { @allows(@spelling.with_stem(count.form[place])) }
  }

  claim every spelling: FullSpelling {
    if (old self).allows(spelling) { @allows(spelling) }
  }

  for at, count in tally.counts {
    invariant every earlier in tally.counts[..at] {
      if 0 <= times < 4 * earlier.times { @allows(@spelling.with_stem(earlier.form[place])) }
    }

    if not is_decisive(times, count.times) { @add_rival(count.form[place], :mixed_usage) }
  }
}

// The first reason for doubt is the one that's reported.
fn Choice.add_rival(edit self, stem: Spelling, reason: Reason) {
  if stem == @spelling.stem { return }
  @rivals.push(@spelling.with_stem(stem))
  if @doubt is none { @doubt = reason }
}

fn is_decisive(times: Int, rival_times: Int) -> Bool { times / decisive_lead >= rival_times }
