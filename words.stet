// Splits text into words, and says what lies between each and the one before it. Only
// `split_sample` looks at case, so a sample and its flattened copy have the same words.

import unicode
import ./addresses
import ./dotted_numbers
import ./labels { Label }
import ./spelling { is_accent, is_greek }
import ./stops { Stop }

// `start` and `end` are byte offsets, and an ending such as 's lies between `end` and `full_end`.
// `key` is what the word is counted and looked up under. `label` is the kind of label that the word
// ends, if it ends one. dotted_numbers.stet sets `follows_dotted_number`.
pub data Word {
  start: Size,
  end: Size,
  full_end: Size,
  key: Text,
  gap: Gap,
  starts_line: Bool,
  label: Stop?,
  is_in_address: Bool = false,
  follows_dotted_number: Bool = false,
}
  where not key.has(' ')  // A phrase's key has spaces between its words.

pub type Gap =
  | space       // The two words are neighbors, and may be a phrase.
  | pause       // A comma or the like parts them.
  | aside       // A quote, a bracket or a dash parts them, after which writers may use a capital.
  | title       // The period of "Mr." or the like parts them, so a name usually follows.
  | stop(Stop)  // A sentence may begin.
  | opening     // A sentence, a paragraph or an item of a list begins.

pub fn Gap.joins_neighbors(self) -> Bool { self is :space | :title }

pub type Lines =
  | wrapped   // A single line break is like a space.
  | separate  // Each line begins a sentence, as in a file of records.

// What a word means for the gap after it.
type Role = ordinary | title | label(Stop)

const titles: List<Text> = ["mr", "mrs", "ms", "dr", "prof"]

// These endings are left off a word, so that "Alice's" and "I'm" follow "Alice" and "I".
pub type Ending = s | m | d | ll | re | ve

// All numbers share a key, so that "May 5" also teaches "May 12".
pub const number_key = "0"

const bullets: List<Text> = ["- ", "* ", "+ ", "• "]

pub fn split(text: Str, lines: Lines = :wrapped) -> List<Word> {
  claim every word in result { word.start < word.end }
  claim every at, word in result {
    if word.gap is :title { at > 0 and is_title(result[at - 1].key) }
  }

  var words = List<Word>(), at = 0, is_heading = false, line_label: Label? = none
  loop {
    (between, rest) = unicode.split_prefix_where(text[at..], c => not begins_word(c))
    if rest.is_empty() { break }

    start = at + between.size
    starts_line = words.is_empty() or between.has('\n')
    starts_afresh = starts_line and (is_heading or lines is :separate)
    if starts_line {
      is_heading = is_heading_mark(last_line(between))
      line_label = labels.find(last_line(between), text, start)
    }

    written = first_word(rest)
    stem = without_ending(written)
    key = key_of(stem)
    gap: Gap = match words.last() {
      some(previous) if not starts_afresh => gap_of(previous.key, role_of(previous), between, key)
      else => :opening
    }

    end = start + stem.size
    label = if line_label?.end == end { line_label?.stop } else { none }
    at = start + written.size
    var word = Word { start, end, full_end: at, key, gap, starts_line, label }
    if words.last() is some(previous) { dotted_numbers.follow(text, previous, edit word) }
    words.push(word)
  }

  for inside in addresses.find(text, words) { words[inside].is_in_address = true }
  words
}

// Splits a sample, whose case settles two gaps that a flattened text leaves open.
pub fn split_sample(sample: Str) -> List<Word> {
  claim every at, word in result {
    if word.gap is :title { at > 0 and is_title(result[at - 1].key) }
  }

  var words = split(sample)
  part_after_units(sample, edit words)
  stop_before_verb_am(sample, edit words)
  words
}

// The "ms" of "5 ms" is a unit, and no title. So its period ends a sentence, and it begins no
// phrase, since a flattened text would take that for a title's.
fn part_after_units(sample: Str, edit words: [Word]) {
  for at in 2..words.size {
    if words[at - 2].key == number_key and sample[words[at - 1].start..words[at - 1].end] == "ms" {
      if words[at].gap is :title { words[at].gap = :stop(:period) }
      if words[at].gap is :space { words[at].gap = :pause }
    }
  }
}

// The "Am" of "00:15 Am I late?" makes no time of day, so a sentence may begin with it.
fn stop_before_verb_am(sample: Str, edit words: [Word]) {
  for at in 1..words.size {
    if words[at - 1].label == :time
        and words[at].gap is :space | :pause
        and sample[words[at].start..words[at].end] == "Am" {
      words[at].gap = :stop(:time)
    }
  }
}

// The word's key, except that a number keeps its own digits. `text` is what the word is from.
pub fn Word.exact_key(self, text: Str) -> Str {
  if @key == number_key { text[@start..@end] } else { @key }
}

// The word's ending with its apostrophe, or else nothing.
pub fn Word.ending_text(self, text: Str) -> Str { text[@end..@full_end] }

// Which ending it has, whatever the case and the kind of apostrophe.
pub fn Word.ending(self, text: Str) -> Ending? {
  if @full_end == @end { return none }
  Ending.from_name(unicode.split_suffix_where(@ending_text(text), is_word_char).1.lower_ascii())
}

// What lies between word number `at` and the one before it, apart from that one's ending. The
// text's ends stand in for a word that isn't there.
pub fn between(text: Str, words: [Word], at: Size) -> Str {
  from text

  end = if at < words.size { words[at].start } else { text.size }
  if at == 0 { text[..end] } else { text[words[at - 1].full_end..end] }
}

pub fn is_title(key: Str) -> Bool { titles.any(title => title == key) }

// Whether a line that begins this way is a heading in Markdown.
pub fn is_heading_mark(line: Str) -> Bool {
  marks = stops.plain(line)
  marks.trim_start().starts_with("#") and marks.trim_start().trim_chars("#").starts_with(" ")
}

pub fn last_line(text: Str) -> Str { text.cut_last('\n').1 else text }

// An accent on a symbol belongs to the symbol, as an emoji's variation selector does. Greek's
// subscript iota is an accent that folds to a letter, so it has to be treated like that letter.
fn begins_word(c: Char) -> Bool { is_word_char(c) and not is_accent(unicode.fold_char(c)) }

fn is_word_char(c: Char) -> Bool {
  if Int(c) < 128 { return c is 'a'..='z' | 'A'..='Z' | '0'..='9' }
  if c == 'ℹ' or is_apostrophe(c) { return false }  // Unicode counts ℹ and ʼ as letters.
  unicode.is_letter(c) or is_accent(c) or unicode.category(c) is :decimal_number | :letter_number
}

// A mark with a letter on each side is part of the word, as in "O'Brien", "AT&T" or "example.com".
fn first_word(text: Str) -> Str {
  claim if text.chars.first() is some(c) and is_word_char(c) { result.chars.first() == c }

  var end = 0
  loop {
    end += unicode.split_prefix_where(text[end..], is_word_char).0.size
    (mark, size) = text.bytes.decode_char(end) else break
    (next, _) = text.bytes.decode_char(end + size) else break
    is_joiner = is_apostrophe(mark) or mark is '.' | '&' | '@' | '_'
    if not is_joiner or not is_word_char(next) { break }
    end += size
  }

  text[..end]
}

fn is_apostrophe(c: Char) -> Bool { c is '\'' | '’' | 'ʼ' }

fn without_ending(word: Str) -> Str {
  claim if word.chars.first() is some(c) and is_word_char(c) { not result.is_empty() }

  (rest, ending) = unicode.split_suffix_where(word, is_word_char)
  stem =
    rest.strip_suffix("'") else rest.strip_suffix("’") else rest.strip_suffix("ʼ") else return word
  prove if stem.is_empty() { word.chars.first() is some(c) and is_apostrophe(c) }
  if Ending.all.any(known => ending.equals_no_case_ascii(known.name)) { stem } else { word }
}

fn key_of(word: Str) -> Text {
  if word.bytes.all(byte => byte.is_digit() or byte == '.') { return number_key }
  if word.is_ascii() { return word.lower_ascii() }
  unicode.nfc(unicode.fold_full(word)).replace("’", "'").replace("ʼ", "'")
}

fn role_of(word: Word) -> Role {
  claim if result is :title { is_title(word.key) }

  if word.end < word.full_end { return :ordinary }  // The period of "the Dr's." ends a sentence.
  if word.label is some(stop) { return :label(stop) }
  if is_title(word.key) { :title } else { :ordinary }
}

// `previous` and `next` are the keys of the words around the gap, and `role` is the first one's.
fn gap_of(previous: Str, role: Role, between: Str, next: Str) -> Gap {
  claim if result is :title { role is :title }

  if role is :ordinary and (between == " " or between == "-") { return :space }
  var marks = stops.plain(between)
  if is_greek_question(previous, marks, next) { marks = marks.replace(";", "?") }
  if starts_block(marks) { return :opening }
  if role is :title and marks.trim_end() == "." { return :title }
  if role is :label(stop) and follows_label(stop, marks, next) { return :stop(stop) }
  if stops.find(previous, marks) is some(stop) { return :stop(stop) }
  if stops.ends_in_outcry(marks) { return :opening }
  if marks == "-" or is_wrapped_hyphen(marks) or marks.chars.all(is_transparent) { return :space }
  if is_pause(marks) { :pause } else { :aside }
}

// Whether these marks are a hyphen that ends its line, and white space.
pub fn is_wrapped_hyphen(marks: Str) -> Bool {
  marks.strip_prefix("-") is some(rest) and rest.has('\n') and rest.is_blank()
}

// A label's stop gives way to punctuation with a meaning of its own.
fn follows_label(stop: Stop, marks: Str, next: Str) -> Bool {
  is_pause(marks.trim_prefix(")").trim_prefix("]"))
    and not (stop is :time and labels.is_am_or_pm(next))
}

fn is_pause(marks: Str) -> Bool {
  marks.chars.all(c => is_transparent(c) or c is ',' | ';' | '/')
}

// Greek writes its question mark as a semicolon. A single letter is likelier to be in a formula.
fn is_greek_question(previous: Str, marks: Str, next: Str) -> Bool {
  marks.has(';')
    and previous.char_count() > 1
    and previous.chars.any(is_greek)
    and next.chars.any(is_greek)
}

// Stars and underscores only add emphasis, and "&" joins names.
pub fn is_transparent(c: Char) -> Bool { c.is_space() or c is '*' | '_' | '&' }

// A block begins after a line with no words, or with a bullet or a heading's mark.
fn starts_block(between: Str) -> Bool {
  if not between.has('\n') { return false }
  indent = last_line(between).trim_start()
  between.count("\n") >= 2
    or is_heading_mark(indent)
    or bullets.any(bullet => indent.starts_with(bullet))
}
