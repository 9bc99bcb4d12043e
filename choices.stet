// Chooses a spelling for each word of a flattened text, and says which choices are doubtful.

part choosing_order, entries, in_address

import ./counts { Counts, Tally, Topic, same_openings, topic_after }
import ./glossary { Match }
import ./phrases { Phrase }
import ./spelling { FullSpelling, Spelling, as_opening, capitalized, lowercase }
import ./words { Word, is_title }

pub type Reason =
  | unknown_word       // The samples don't have the word, or only as a label or in all capitals.
  | weak_evidence      // They only have it in openings, in headings or as part of other names.
  | mixed_usage        // They often spell it another way too.
  | rare_phrase        // A phrase that they have just once went against the word's habit.
  | unclear_opening    // The punctuation before the word may or may not begin a sentence.
  | glossary_conflict  // An entry that matches the word would have written it differently.

// `rivals` is the other spellings that could be right.
pub data Choice { spelling: FullSpelling, doubt: Reason? = none, rivals: List<FullSpelling> = [] }

// A choice with a small ending, and no doubt yet.
fn Choice.of(take stem: Spelling) -> Choice { Choice { spelling: FullSpelling { stem } } }

// Whether this is the chosen spelling, or else a rival that raises a doubt.
spec fn Choice.allows(self, spelling: FullSpelling) -> Bool {
  spelling == @spelling or (@doubt is not none and @rivals.has(spelling))
}

// Whether a word needs a capital because of what comes before it.
data Position { needs_capital: Bool, is_sure: Bool }

// A spelling is beyond doubt once it's this many times as common as each of its rivals.
const decisive_lead = 4

// `matches` is all that the glossary found among `words`.
pub fn choose_all(counts: Counts, words: [Word], matches: [Match]) -> List<Choice> {
  claim every at, word in words {
    if counts.lacks(word.key) and glossary.covering(matches, at).is_empty() {
      result.get(at)?.doubt == :unknown_word
    }
  }

  // No known phrase is missed, and none is made up.
  claim result.size == words.size
  claim every at, choice in result {
    known = phrases.covering(counts, words, at)
    matched = glossary.covering(matches, at)
    choose_word(counts, words, known, matched, at) returns _
      and choice == choose_word(counts, words, known, matched, at)
  }

  var choices = List<Choice>(), covering = List<Phrase>()
  for at in 0..words.size {
    invariant choices.size == at and covering == phrases.covering(counts, words, at - 1)

    phrases.move_on(edit covering, counts, words, at)
    proof phrases.covers_no_unseen_word(counts, words, at)
    choices.push(choose_word(counts, words, covering, glossary.covering(matches, at), at))
  }

  choices
}

fn choose_word(
  counts: Counts,
  words: [Word],
  covering: [Phrase],
  matches: [Match],
  at: Size,
) -> Choice {
  claim if covering.is_empty() and matches.is_empty() and counts.lacks(words[at].key) {
    result.doubt == :unknown_word
  }

  // A title that running text has is chosen from its firm sightings, and any other word from all.
  spec is_firm = is_title(words[at].key)
    and (counts.get(:word(words[at].key)) else counts.get(:name_part(words[at].key))) is not none
  claim if is_firm {
    result == choose_among(
      counts,
      words,
      phrases.with_firm_title(counts, words, covering, at),
      matches,
      at,
    )
  }

  claim if not is_firm { result == choose_among(counts, words, covering, matches, at) }

  // An opening "Dr. de Vries" only spells "Dr" where there's no running text for it to outvote.
  if is_title(words[at].key) and is_in_running_text(counts, words[at].key) {
    choose_among(counts, words, phrases.with_firm_title(counts, words, covering, at), matches, at)
  } else {
    choose_among(counts, words, covering, matches, at)
  }
}

fn choose_among(
  counts: Counts,
  words: [Word],
  covering: [Phrase],
  matches: [Match],
  at: Size,
) -> Choice {
  claim if words[at].is_in_address {
    result == choose_in_address(counts, words[at].key, covering, matches, at)
  } else if matches.is_empty() {
    result == choose_in_place(counts, words, covering, at)
  } else {
    result == choose_matched(slot_of(counts, words, covering, at), matches)
  }

  if words[at].is_in_address {
    return choose_in_address(counts, words[at].key, covering, matches, at)
  }

  if matches.is_empty() { return choose_in_place(counts, words, covering, at) }
  choose_matched(slot_of(counts, words, covering, at), matches)
}

fn slot_of(counts: Counts, words: [Word], covering: [Phrase], at: Size) -> Slot {
  from words, covering

  Slot { at, word: words[at], position: position_of(counts, words, at), covering }
}

fn is_in_running_text(counts: Counts, key: Str) -> Bool {
  counts.get(:word(key)) is not none or counts.get(:name_part(key)) is not none
}

// Whether the samples have the word other than as a label.
fn is_seen(counts: Counts, key: Str) -> Bool {
  is_in_running_text(counts, key) or counts.get(:discounted(key)) is not none
}

// The final choice for a word that's in no match or address, with any capital that its position
// calls for.
fn choose_in_place(counts: Counts, words: [Word], covering: [Phrase], at: Size) -> Choice {
  // Whatever lies between two words of a known phrase, the second is spelled as a phrase has it.
  claim if covering.any(phrase => phrase.start < at) {
    any phrase in covering { result.spelling.stem == phrase.spelling_at(at) }
  }

  // The strongest phrase decides. Only a position that no phrase spans can add a capital to it.
  claim if phrases.strongest(covering) is some(winner) {
    result.spelling.stem == winner.spelling_at(at)
      or (winner.spelling_at(at) == lowercase
        and result.spelling.stem == capitalized
        and words[at].gap is :opening | :title | :stop(_)
        and covering.all(phrase => phrase.start >= at))
  }

  claim if covering.is_empty() and counts.lacks(words[at].key) { result.doubt == :unknown_word }
  claim result.spelling.ending == lowercase

  // With no phrase, a label is in lowercase wherever it stands, and has no doubt but
  // `:unknown_word`.
  claim if covering.is_empty() and words[at].label is not none {
    result.spelling.stem == lowercase and result.doubt is none | some(:unknown_word)
  }

  // For any other word with no phrase, running text decides, and only its position adds a capital.
  claim if covering.is_empty()
      and words[at].label is none
      and (counts.get(:word(words[at].key)) else counts.get(:name_part(words[at].key)))
        is some(tally) {
    result.spelling.stem == tally.favorite().form[0]
      or (tally.favorite().form[0] == lowercase
        and result.spelling.stem == capitalized
        and words[at].gap is :opening | :title | :stop(_))
  }

  // Any other word after a title has a capital, unless it's "and", "or" or a label.
  claim if words[at].gap is :title
      and words[at].label is none
      and words[at].key is not "and" | "or"
      and covering.all(phrase => phrase.start >= at) {
    result.spelling.stem != lowercase
  }

  if covering.is_empty() and words[at].label is not none {
    return choose_label(counts, words[at].key)
  }

  var choice = choose(counts, words[at].key, covering, at)
  if choice.spelling.stem == lowercase and phrases.may_be_name(counts, words[at..]) {
    choice.add_rival(capitalized, :weak_evidence)
  }

  if not is_tied_to_previous(covering, at) { choice.place(position_of(counts, words, at)) }
  choice
}

// A phrase that holds the word before this one already shows what follows that word.
fn is_tied_to_previous(covering: [Phrase], at: Size) -> Bool {
  covering.any(phrase => phrase.start < at)
}

// The "i" of "(i)" isn't the word "I", so that word's habit raises no doubt about it.
fn choose_label(counts: Counts, key: Str) -> Choice {
  is_known = is_seen(counts, key) or counts.get(:lettered_label(key)) is not none
  if is_known { Choice.of(lowercase) } else { guess(counts, key) }
}

// `covering` is the known phrases that the text's word number `at` is in.
fn choose(counts: Counts, key: Str, covering: [Phrase], at: Size) -> Choice {
  // Habits have no say in the spelling of a word that's in a known phrase.
  claim covering.is_empty()
    or any phrase in covering { result.spelling.stem == phrase.spelling_at(at) }
  claim if phrases.strongest(covering) is some(winner) {
    result.spelling.stem == winner.spelling_at(at)
  }

  // Otherwise running text decides, whatever was seen in openings and headings.
  claim if covering.is_empty()
      and (counts.get(:word(key)) else counts.get(:name_part(key))) is some(tally) {
    result.spelling.stem == tally.favorite().form[0]
  }

  // Each other spelling there is a rival, unless the chosen one is four times as common.
  claim if covering.is_empty()
      and (counts.get(:word(key)) else counts.get(:name_part(key))) is some(tally) {
    every count in tally.counts {
      if 0 <= tally.favorite().times < 4 * count.times and count.form is [other] {
        result.allows(FullSpelling { stem: other })
      }
    }
  }

  claim result.spelling.ending == lowercase

  // A word that was never seen is always in doubt.
  claim if covering.is_empty()
      and counts.get(:word(key)) is none
      and counts.get(:name_part(key)) is none
      and counts.get(:discounted(key)) is none {
    result.doubt == :unknown_word
  }

  habit = habit_of(counts, key)
  phrase = phrases.strongest(covering) else return habit
  choice_from_phrase(phrase, covering, at, habit.spelling.stem)
}

// `phrase` is the strongest of `covering`, and `habit` is how the word is spelled apart from them.
fn choice_from_phrase(phrase: Phrase, covering: [Phrase], at: Size, habit: Spelling) -> Choice {
  claim result.spelling.stem == phrase.spelling_at(at) and result.spelling.ending == lowercase

  times = phrase.tally.favorite().times
  var choice = Choice.of(phrase.spelling_at(at))
  for other in covering {
    // A name explains its capitals, so an ordinary phrase that overlaps it is no challenge. Nor is
    // a phrase that gave way to a longer one, unless the winner was only seen once.
    is_challenger = if other.is_inside(covering) {
      times == 1
    } else {
      other.is_name() or not phrase.is_name()
    }

    if not is_challenger { continue }
    choice.weigh_rivals(times, other.tally, at - other.start)
  }

  if times == 1 and not phrase.is_name() { choice.add_rival(habit, :rare_phrase) }
  choice
}

fn habit_of(counts: Counts, key: Str) -> Choice {
  in_names = counts.get(:name_part(key))
  tally = counts.get(:word(key)) else {
    return if in_names is some(names) { habit_from_names(names) } else { guess(counts, key) }
  }

  favorite = tally.favorite()
  var choice = Choice.of(favorite.form[0])
  choice.weigh_rivals(favorite.times, tally, 0)

  // "smith" is doubtful if it's mostly seen in "John Smith".
  if in_names is some(names) and names.favorite().times > favorite.times {
    choice.weigh_rivals(names.favorite().times, names, 0)
  }

  choice
}

// Nothing tells "York" from "New" when both were only seen in "New York".
fn habit_from_names(names: Tally) -> Choice {
  var choice = Choice.of(names.favorite().form[0])
  choice.weigh_rivals(names.favorite().times, names, 0)
  choice.add_rival(lowercase, :weak_evidence)
  choice
}

// The choice for a word that was never seen in running text.
fn guess(counts: Counts, key: Str) -> Choice {
  hints = counts.get(:discounted(key)) else return Choice {
    spelling: FullSpelling { stem: lowercase },
    doubt: :unknown_word,
    rivals: [FullSpelling { stem: capitalized }],
  }

  guess_from_hints(hints)
}

fn guess_from_hints(hints: Tally) -> Choice {
  // An opening or a heading explains one leading capital, but not "NASA" or "iPhone".
  hint = hints.favorite().form[0]
  var choice = Choice.of(if hint == capitalized { lowercase } else { hint })
  for count in hints.counts { choice.add_rival(count.form[0], :weak_evidence) }
  choice.add_rival(lowercase, :weak_evidence)
  choice
}

fn position_of(counts: Counts, words: [Word], at: Size) -> Position {
  // After a line's prefix, only the samples can begin a sentence, or settle the doubt.
  claim if words[at].gap is :stop(kind) and kind is :dotted_number | :list_label | :time {
    seen_small = counts.get(:after(kind, ""))?.times([lowercase]) else 0
    result.needs_capital == (counts.openings_after(kind) > seen_small)
      and (counts.openings_after(kind) != 0 or seen_small != 0 or not result.is_sure)
  }

  stop = match words[at].gap {
    :space | :pause | :aside => return Position { needs_capital: false, is_sure: true }
    :opening => return Position { needs_capital: true, is_sure: true }
    :title => return Position { needs_capital: not joins_titles(words[at].key), is_sure: true }
    :stop(stop) => stop
  }

  tally = counts.get(topic_after(stop, words[at - 1].key))
  opens = if stop.follows_prefix {
    counts.openings_after(stop)
  } else {
    tally?.times([capitalized]) else 0
  }

  continues = tally?.times([lowercase]) else 0
  if opens == 0 and continues == 0 {
    return Position { needs_capital: stop.usually_opens, is_sure: stop is :period }
  }

  (usual, unusual) = if stop.usually_opens { (opens, continues) } else { (continues, opens) }
  if usual >= unusual {
    Position { needs_capital: stop.usually_opens, is_sure: is_decisive(usual, unusual) }
  } else {
    // One sighting overrules the usual meaning, but it could be a slip.
    is_sure = unusual > 1 and is_decisive(unusual, usual)
    Position { needs_capital: not stop.usually_opens, is_sure }
  }
}

// In "Mr. and Mrs. Smith", the name is still to come.
fn joins_titles(key: Str) -> Bool { key is "and" | "or" }

// Adds the capital that a word's position calls for.
fn Choice.place(edit self, position: Position) {
  claim @spelling
    == if position.needs_capital and old @spelling.stem == lowercase {
      (old @spelling).with_stem(capitalized)
    } else {
      old @spelling
    }

  claim @spelling == old @spelling or (position.needs_capital and old @spelling.stem == lowercase)
  claim old @doubt is none or @doubt == old @doubt

  opening = as_opening(@spelling.stem)
  rival = if position.needs_capital { replace(edit @spelling.stem, opening) } else { opening }
  if not position.is_sure {
    @add_rival(rival, :unclear_opening)
  } else if position.needs_capital {
    @rivals = @rivals.map(other => other.with_stem(as_opening(other.stem)))
  }
}

// Adds each spelling of word number `place` in `tally` that isn't far rarer than `times`.
fn Choice.weigh_rivals(edit self, times: Int, tally: Tally, place: Int) {
  claim @spelling == old @spelling
  claim every count in tally.counts {
    if 0 <= times < 4 * count.times { @allows(@spelling.with_stem(count.form[place])) }
  }

  claim every spelling: FullSpelling {
    if (old self).allows(spelling) { @allows(spelling) }
  }

  for at, count in tally.counts {
    invariant every earlier in tally.counts[..at] {
      if 0 <= times < 4 * earlier.times { @allows(@spelling.with_stem(earlier.form[place])) }
    }

    if not is_decisive(times, count.times) { @add_rival(count.form[place], :mixed_usage) }
  }
}

// The first reason for doubt is the one that's reported.
fn Choice.add_rival(edit self, stem: Spelling, reason: Reason) {
  if stem == @spelling.stem { return }
  @rivals.push(@spelling.with_stem(stem))
  if @doubt is none { @doubt = reason }
}

fn is_decisive(times: Int, rival_times: Int) -> Bool { times / decisive_lead >= rival_times }
