// Compares the package with a slow model of the rules in NOTES.md. The model works on the tokens
// that a document is made from, keeps no counts, and shares no code with the package.

import random
import ../capitals { Restorer }

// With so few words, phrases overlap and disagree.
table Key | text: Str {
  new     | "new"
  york    | "york"
  of      | "of"
  dr      | "dr"
  us      | "u.s"
  ii      | "ii"
  zed     | "zed"
  site    | "www.acme"
  mail    | "me@home"
}

const address_keys: List<Key> = [:new, :of, :dr, :us, :site, :mail]

type Casing = lower | title | upper

// What comes before a word. After "dr", a space or a wrapped line is written with a period.
table Gap       | text: Str  | joins: Bool | opens: Bool | starts_line: Bool {
  space         | " "        | true        | false       | false
  hyphen        | "-"        | true        | false       | false
  dangling      | "- "       | false       | false       | false
  hyphen_wrap   | "-\n"      | true        | false       | true
  comma         | ", "       | false       | false       | false
  bracket       | " ("       | false       | false       | false
  sentence      | "? "       | false       | true        | false
  wrap          | "\n"       | true        | false       | true
  paragraph     | ".\n\n"    | false       | true        | true
  heading       | ".\n\n# "  | false       | true        | true
  item          | "?\n(1) "  | false       | false       | true
  time          | "?\n0:15 " | false       | false       | true
  dotted_number | "?\n3.1 "  | false       | false       | true
  letter        | ") "       | false       | false       | false  // After an "ii" that opens a line
}

// Whether it ends with a line's prefix, which is a label or a dotted number.
fn Gap.has_prefix(self) -> Bool { self is :item | :time | :dotted_number | :letter }

fn Gap.prefix_kind(self) -> Gap {
  if self is :letter { :item } else { self }
}

// Only the input and the entries have endings.
data Token { gap: Gap, key: Key, casing: Casing, ending: Text = "" }
type Style = prose | heading | all_capitals

// A run of the input's words, with the form that the samples usually give it.
data Phrase { start: Int, end: Int, form: List<Casing>, times: Int }

fn drawn(edit rng: random.Rng, size: Int, keys: [Key]) -> List<Token> {
  var tokens = List<Token>(), is_heading = false
  for at in 0..size {
    var gap = if rng.below(3) > 0 { Gap.space } else { Gap.all[rng.below(Gap.all.size)] }
    if at == 0 or (is_heading and gap is :wrap | :hyphen_wrap) { gap = :paragraph }
    if gap.starts_line { is_heading = gap is :heading }
    if gap is :letter { gap = :space }
    casing = [Casing.lower, :lower, :title, :title, :upper][rng.below(5)]
    if gap is :wrap | :paragraph and keys.has(:ii) and rng.below(2) == 0 {
      tokens.push(Token { gap, key: :ii, casing: Casing.all[rng.below(3)] })
      gap = :letter
    }

    key = keys[rng.below(keys.size)]
    previous = tokens.last()?.key
    may_extend_address =
      key is :mail or previous is some(:site | :mail) or tokens.last()?.gap == :hyphen
    if gap is :space and may_extend_address and rng.below(3) > 0 { gap = :hyphen }
    if gap is :hyphen and previous == :dr { gap = :space }
    if gap is :hyphen_wrap and previous == :dr { gap = :wrap }
    tokens.push(Token { gap, key, casing })
  }

  tokens
}

fn is_label(tokens: [Token], at: Int) -> Bool { tokens.get(at + 1)?.gap == :letter }

// Every gap but a hyphen has white space, and so ends an address.
fn is_in_address(tokens: [Token], at: Int) -> Bool {
  var start = at, end = at + 1
  while tokens[start].gap is :hyphen { start -= 1 }
  while tokens.get(end)?.gap == :hyphen { end += 1 }

  if tokens[start..at + 1].any(token => token.key is :site) { return true }
  mail = tokens[start..end].find_where(token => token.key is :mail) else return false
  tokens[start + mail..end].any(token => token.key.text.has('.'))
}

fn follows_title(tokens: [Token], at: Int) -> Bool {
  tokens[at].gap.joins and tokens[at - 1].key is :dr
}

fn cased(key: Key, casing: Casing) -> Text {
  match casing {
    :lower => key.text
    :title => key.text[..1].upper_ascii() + key.text[1..]
    :upper => key.text.upper_ascii()
  }
}

// `marks` is the positions of the words to put in brackets.
fn written(tokens: [Token], marks: [Int] = []) -> Text {
  var text = ""
  for at, token in tokens {
    word = cased(token.key, token.casing)
    if follows_title(tokens, at) { text.add(".") }
    text.add(token.gap.text)
    text.add(if marks.has(at) { "[{word}]" } else { word })
    text.add(token.ending)
  }

  text + "."
}

fn suits_title_case(tokens: [Token], at: Int) -> Bool {
  token = tokens[at]
  follows_minor_word =
    token.gap is :space and tokens[at - 1].key is :of and not is_in_address(tokens, at - 1)
  token.casing is not :lower
    or token.key is :of
    or token.gap is :hyphen
    or (follows_minor_word and is_in_address(tokens, at))
}

fn style_at(tokens: [Token], at: Int) -> Style {
  var start = at, end = at + 1
  while not tokens[start].gap.starts_line { start -= 1 }
  while end < tokens.size and not tokens[end].gap.starts_line { end += 1 }

  // A label with a small letter has no say in its line's style.
  if is_label(tokens, start) and tokens[start].casing is not :upper { start += 1 }

  line = tokens[start..end]
  has_period = tokens[end - 1].key is not :us
    and (end == tokens.size or tokens[end].gap.text.starts_with(".") or follows_title(tokens, end))
  is_title_case = (line[0].casing is not :lower or line[0].gap is :item | :time | :dotted_number)
    and List.filled_by(line.size, i => start + i).all(i => suits_title_case(tokens, i))
  if line.all(token => token.casing is :upper) { return :all_capitals }
  if line[0].gap is :heading or (is_title_case and not has_period) { :heading } else { :prose }
}

fn is_running(tokens: [Token], at: Int) -> Bool {
  style_at(tokens, at) is :prose
    and not is_label(tokens, at)
    and (tokens[at].casing is :lower or tokens[at].gap is :space | :hyphen | :comma)
}

// Whether words `at - 1` and `at` belong to one name.
fn is_in_name(tokens: [Token], at: Int) -> Bool {
  at < tokens.size
    and tokens[at].gap.joins
    and tokens[at].casing is not :lower
    and tokens[at - 1].casing is not :lower
    and not tokens[at - 1].gap.opens
    and style_at(tokens, at - 1) is :prose
}

// Outside headings, a title and the word after it are a phrase, however that word is spelled.
fn is_title_pair(tokens: [Token], at: Int) -> Bool {
  follows_title(tokens, at + 1)
    and not is_label(tokens, at + 1)
    and style_at(tokens, at) is :prose
    and style_at(tokens, at + 1) is :prose
}

// Whether word `at` has a vote on its own spelling, in a phrase that begins at `start`.
fn has_vote(tokens: [Token], start: Int, at: Int) -> Bool {
  is_running(tokens, at)
    or (at > start and is_title_pair(tokens, at - 1) and tokens[at].key is not :dr)
}

fn teaches_phrase(tokens: [Token], start: Int, end: Int) -> Bool {
  for at in start..end {
    if at > start and not tokens[at].gap.joins { return false }
    is_excused = at + 1 < end and is_title_pair(tokens, at)
    if not has_vote(tokens, start, at) and not is_excused { return false }
  }

  // A phrase doesn't begin or end with a single word of a longer name.
  begins_badly = is_in_name(tokens, start)
    and not is_in_name(tokens, start + 1)
    and not is_title_pair(tokens, start)
  ends_badly = is_in_name(tokens, end)
    and not is_in_name(tokens, end - 1)
    and not is_title_pair(tokens, end - 2)
  not begins_badly and not ends_badly
}

// The commonest of `forms`. A tie goes to the one with the least capitals, from the left.
fn commonest(forms: [List<Casing>]) -> List<Casing>? {
  forms.min_by(form => (-forms.count(other => other == form), form.map(casing => Int(casing))))
}

// The forms of each run of the sample that has these keys, and whose start passes `counts`.
fn forms_of(sample: [Token], run: [Token], counts: fn(Int) -> Bool) -> List<List<Casing>> {
  var forms = List<List<Casing>>()
  for start in 0..=sample.size - run.size {
    seen = sample[start..start + run.size]
    if seen.map(token => token.key) == run.map(token => token.key) and counts(start) {
      forms.push(seen.map(token => token.casing))
    }
  }

  forms
}

fn phrases_at(sample: [Token], input: [Token], at: Int) -> List<Phrase> {
  has_running = not forms_of(sample, input[at..at + 1], i => is_running(sample, i)).is_empty()
  var phrases = List<Phrase>()
  for start in max(at - 2, 0)..=at {
    for end in max(start + 2, at + 1)..=min(start + 3, input.size) {
      if input[start + 1..end].any(token => not token.gap.joins) { continue }

      // Rule 5: once running text has a word, nothing else has a vote on it.
      forms = forms_of(sample, input[start..end], i => {
        teaches_phrase(sample, i, i + end - start)
          and (has_vote(sample, i, i + at - start) or not has_running)
      })

      form = commonest(forms) else continue
      phrases.push(Phrase { start, end, form, times: forms.count(other => other == form) })
    }
  }

  phrases
}

fn is_seen(sample: [Token], at: Int) -> Bool { style_at(sample, at) is not :all_capitals }

fn is_known(sample: [Token], input: [Token], at: Int) -> Bool {
  counts = forms_of(sample, input[at..at + 1], i => {
    is_seen(sample, i) and (is_label(input, at) or not is_label(sample, i))
  })

  not counts.is_empty()
}

fn habit(sample: [Token], word: [Token]) -> Casing {
  alone = forms_of(sample, word, at => {
    is_running(sample, at) and not is_in_name(sample, at) and not is_in_name(sample, at + 1)
  })

  if commonest(alone) is some(form) { return form[0] }
  if commonest(forms_of(sample, word, at => is_running(sample, at))) is some(form) {
    return form[0]
  }

  hints = forms_of(sample, word, at => is_seen(sample, at) and not is_label(sample, at))
  if commonest(hints) is some([:upper]) { :upper } else { :lower }
}

// Whether the documents begin a sentence after this kind of prefix more often than not. A capital
// only shows that if any of them has the word in lowercase too.
fn opens_after(documents: [List<Token>], prefix: Gap) -> Bool {
  sample = documents.join([])
  var lead = 0
  for at, token in sample {
    if token.gap.prefix_kind() != prefix.prefix_kind() { continue }
    if style_at(sample, at) is not :prose { continue }
    has_lowercase = forms_of(sample, [token], i => not is_label(sample, i)).has([:lower])
    if token.casing is :title and has_lowercase { lead += 1 }
    if token.casing is :lower { lead -= 1 }
  }

  lead > 0
}

fn opens_sentence(documents: [List<Token>], gap: Gap) -> Bool {
  gap.opens or (gap.has_prefix() and opens_after(documents, gap))
}

fn casing_at(documents: [List<Token>], input: [Token], at: Int) -> Casing {
  sample = documents.join([])
  phrases = phrases_at(sample, input, at)
  longest = phrases.filter(phrase => {
    not phrases.any(
      other => other != phrase and other.start <= phrase.start and phrase.end <= other.end
    )
  })

  names = longest.filter(phrase => phrase.form.count(casing => casing is not :lower) >= 2)
  rivals = if names.is_empty() { longest } else { names }
  casing = match rivals.max_by(phrase => (phrase.end - phrase.start, phrase.times, -phrase.start)) {
    some(winner) => winner.form[at - winner.start]
    none if is_label(input, at) or is_in_address(input, at) => return :lower
    none => habit(sample, input[at..at + 1])
  }

  needs_capital = opens_sentence(documents, input[at].gap)
    or (follows_title(input, at) and phrases.all(phrase => phrase.start == at))
  if casing is :lower and needs_capital and not is_in_address(input, at) { :title } else { casing }
}

test "every word is spelled as the model has it, and marked if it's unknown" (seed: u64) {
  var rng = random.new(seed), restorer = Restorer.new(), documents = List<List<Token>>()
  plain = [Key.new, :york, :of, :dr, :us, :ii]
  known = each(plain[..4], plain[..5], plain[..], address_keys[..])
  for _ in 0..1 + rng.below(3) {
    document = drawn(edit rng, 3 + rng.below(40), known)
    restorer.learn(written(document))
    documents.push(document)
  }

  sample = documents.join([])
  input = drawn(edit rng, 20, Key.all) + sample[..min(sample.size, 20)]
  var wanted = copy input, unknown = List<Int>()
  for at in 0..input.size {
    wanted[at].casing = casing_at(documents, input, at)
    if not is_known(sample, input, at) { unknown.push(at) }
  }

  restored = restorer.restore(written(input))
  expect restored.text == written(wanted)

  var marked = restored.text
  for doubt in reverse restored.doubts {
    if doubt.reason is not :unknown_word { continue }
    marked.insert(doubt.end, "]")
    marked.insert(doubt.start, "[")
  }

  expect marked == written(wanted, unknown)
}

// A run of the input's words, with the form that an entry gives it.
data Match { start: Int, end: Int, form: List<Casing>, endings: List<Text> }

// Many words have none. A title or a label wouldn't be one if it had an ending.
fn drawn_ending(edit rng: random.Rng, key: Key) -> Text {
  if key is :dr | :ii { "" } else { ["", "", "'s", "'s", "'ll"][rng.below(5)] }
}

// A few of the input's words, with new capitals, on one line.
fn drawn_entry(edit rng: random.Rng, input: [Token]) -> List<Token> {
  var entry = List<Token>()
  for token in input[rng.below(input.size)..].first_items([1, 1, 2, 2, 3, 5][rng.below(6)]) {
    gap = if entry.is_empty() {
      Gap.paragraph
    } else if token.gap is :hyphen_wrap and rng.below(2) == 0 {
      :dangling
    } else if token.gap.joins {
      :space
    } else {
      token.gap
    }

    if gap.starts_line and not entry.is_empty() { break }
    ending = if rng.below(4) == 0 { drawn_ending(edit rng, token.key) } else { token.ending }
    entry.push(Token {
      gap,
      key: token.key,
      casing: Casing.all[rng.below(3)],
      ending: if rng.below(2) == 0 { ending.upper_ascii() } else { ending },
    })
  }

  entry
}

// The matches that word `at` is in, apart from those inside a longer one.
fn matches_at(entries: [List<Token>], input: [Token], at: Int) -> List<Match> {
  var found = List<Match>()
  for entry in entries {
    for start in max(at - entry.size + 1, 0)..=min(at, input.size - entry.size) {
      var fits = true
      for i, token in entry {
        given = input[start + i]
        is_same_gap = i == 0
          or token.gap == given.gap
          or (token.gap.joins and given.gap.joins)
          or (token.gap is :dangling and given.gap is :hyphen_wrap)
        is_same_ending =
          token.ending.lower_ascii() == given.ending or (token.ending == "" and i == entry.size - 1)
        fits = fits and is_same_gap and is_same_ending and token.key == given.key
      }

      if not fits { continue }
      var one = Match { start, end: start + entry.size, form: [], endings: [] }
      for i, token in entry {
        one.form.push(token.casing)
        one.endings.push(if token.ending == "" { input[start + i].ending } else { token.ending })
      }

      found.push(one)
    }
  }

  found.filter(one => {
    not found.any(other => {
      other.form.size > one.form.size and other.start <= one.start and one.end <= other.end
    })
  })
}

fn casing_by_entry(documents: [List<Token>], input: [Token], entry: Match, at: Int) -> Casing {
  casing = entry.form[at - entry.start]
  if is_label(input, at) {
    return if entry.form.size == 1 { :lower } else { casing }
  }

  needs_capital = (at == entry.start and opens_sentence(documents, input[at].gap))
    or (entry.form.size == 1 and follows_title(input, at))
  if casing is :lower and needs_capital { :title } else { casing }
}

// The match with the most words wins, then the earlier, and then the one with the least capitals.
fn strongest(matches: [Match]) -> Match? {
  matches.min_by(one => {
    capital_endings = one.endings.map(ending => ending != ending.lower_ascii())
    (-one.form.size, one.start, one.form.map(casing => Int(casing)), capital_endings)
  })
}

fn matched_casing(documents: [List<Token>], input: [Token], winner: Match, at: Int) -> Casing {
  if is_in_address(input, at) {
    // Only a phrase keeps it from being small, and a longer entry outranks a phrase.
    unlisted = casing_at(documents, input, at)
    is_outranked = unlisted is not :lower and winner.form.size > 1
    return if is_outranked { winner.form[at - winner.start] } else { unlisted }
  }

  if winner.form.size > 1 or phrases_at(documents.join([]), input, at).is_empty() {
    casing_by_entry(documents, input, winner, at)
  } else {
    casing_at(documents, input, at)
  }
}

// `chosen` if the entry is content with that, and otherwise what it would have written.
fn wanted_casing(
  documents: [List<Token>],
  input: [Token],
  entry: Match,
  at: Int,
  chosen: Casing,
) -> Casing {
  listed = entry.form[at - entry.start]
  if is_in_address(input, at) { return listed }
  placed = casing_by_entry(documents, input, entry, at)
  is_tied = entry.form.size == 1
    and phrases_at(documents.join([]), input, at).any(phrase => phrase.start < at)
  if placed != chosen and is_tied { listed } else { placed }
}

// How a matched word is written with its ending, and how the entries that it overrules would have
// written it.
fn verdict(
  documents: [List<Token>],
  input: [Token],
  matches: [Match],
  at: Int,
) -> (Text, List<Text>) {
  winner = strongest(matches) else panic("the word is matched")
  casing = matched_casing(documents, input, winner, at)
  content = matches.filter(one => wanted_casing(documents, input, one, at, casing) == casing)
  stays_small = is_in_address(input, at) and casing is :lower
  ending = match strongest(content) {
    some(one) if not stays_small => copy one.endings[at - one.start]
    else => copy input[at].ending
  }

  word = cased(input[at].key, casing) + ending
  wanted = matches.map(one => {
    cased(input[at].key, wanted_casing(documents, input, one, at, casing))
      + one.endings[at - one.start]
  })

  (word, wanted.filter(other => other != word))
}

test "a matched word is spelled as the model has it, and marked just if it overrules an entry" (
  seed: u64,
) {
  var rng = random.new(seed), plain = Restorer.new()
  keys = [Key.new, :dr, :ii, :york, :us]
  known = each(keys[..3], keys[..], address_keys[..])
  documents = List.filled_by(1 + rng.below(2), _ => drawn(edit rng, 3 + rng.below(40), known))
  for document in documents { plain.learn(written(document)) }

  var input = drawn(edit rng, 20, Key.all) + documents[0]
  for edit token in input { token.ending = drawn_ending(edit rng, token.key) }
  entries = List.filled_by(rng.below(16), _ => drawn_entry(edit rng, input))
  var restorer = copy plain
  for entry in entries {
    restorer.add_glossary(written(entry).trim_prefix(".").trim_suffix("."))
  }

  restored = restorer.restore(written(input))
  unlisted = plain.restore(written(input))
  for at, token in input {
    end = written(input[..at + 1]).size - 1
    start = end - token.ending.size - token.key.text.size
    word = restored.text[start..end]
    doubt = restored.doubts.first_where(doubt => doubt.start == start)
    matches = matches_at(entries, input, at)
    if matches.is_empty() {
      expect word == cased(token.key, casing_at(documents, input, at)) + token.ending
      expect doubt == unlisted.doubts.first_where(other => other.start == start)
      if is_in_address(input, at) { expect doubt?.reason is none | some(:unknown_word) }
      continue
    }

    (wanted, overruled) = verdict(documents, input, matches, at)
    expect word == wanted
    if overruled.is_empty() {
      may_be_unclear = token.gap.has_prefix() and not is_in_address(input, at)
      expect doubt is none or (doubt?.reason == :unclear_opening and may_be_unclear)
    } else {
      conflict = doubt else panic("an overruled entry isn't marked")
      expect conflict.reason is :glossary_conflict
      offered = conflict.alternatives.map(other => other + restored.text[conflict.end..end])
      expect overruled.all(other => offered.has(other))
    }
  }
}
