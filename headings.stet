// Recognizes the lines of a sample whose capitals are a matter of style.

import ./addresses
import ./spelling { has_cased_letter, is_capital, is_small }
import ./stops
import ./words { Word, is_heading_mark, last_line }

pub type Style = prose | heading | all_capitals

// The words that an English title may leave in lowercase.
const minor_word_list = """
  a aboard about above across after against along alongside amid among an and around as at atop
  before behind below beneath beside besides between beyond but by concerning despite down during
  except for from if in inside into like near nor of off on onto opposite or out outside over past
  per regarding since so than the through throughout till to toward towards under underneath
  unlike until up upon v versus via vs with within without yet
  """

const minor_words = Set.of(minor_word_list.words().map(word => copy word))

// `line` is all the words on one line of `sample`.
pub fn style_of(sample: Str, line: [Word]) -> Style {
  require not line.is_empty()
  require line.all(word => word.start < word.end and sample.slice(word.start, word.end) is not none)

  body = if has_small_label(sample, line) { line[1..] } else { line }
  start = body[0].start
  end = line[line.size - 1].end
  (rest_of_line, below) = sample[end..].cut('\n')
  if not sample[start..end].chars.any(is_small) { return :all_capitals }
  if is_heading_mark(last_line(sample[..start])) { return :heading }
  if below is some(rest) and is_underline(rest.cut('\n').0.trim()) { return :heading }

  // A short sentence can be nothing but names, so a period speaks against a title.
  is_sentence = has_final_period(line[line.size - 1], rest_of_line)
  if not is_sentence and is_title_case(sample, body) { :heading } else { :prose }
}

// The "a" of "(a) Payment Terms" is small in any style, so the other words have to decide.
fn has_small_label(sample: Str, line: [Word]) -> Bool {
  line[0].label is not none
    and sample[line[0].start..line[0].end].chars.any(is_small)
    and line[1..].any(word => has_cased_letter(word.key))
}

// `last` is the line's last word. The period of "U.S." is that word's own.
fn has_final_period(last: Word, rest_of_line: Str) -> Bool {
  marks = stops.plain(rest_of_line)
  if stops.is_abbreviation(last.key) { marks.trim_prefix(".").has('.') } else { marks.has('.') }
}

fn is_underline(line: Str) -> Bool { line.size >= 3 and line.chars.all(c => c is '=' | '-' | '~') }

fn is_title_case(sample: Str, line: [Word]) -> Bool {
  var address_end = 0
  for at, word in line {
    if word.is_in_address and at > 0 and is_minor_word_before(sample, line[at - 1], word) {
      address_end = addresses.end_of(sample, line, at)
    }

    written = sample[word.start..word.end]
    is_lowercase = written.chars.any(is_small) and not written.chars.any(is_capital)

    // A title may have "3rd" or the second half of "Follow-up" in lowercase.
    is_excused = written[0].is_digit()
      or at < address_end
      or (at > 0 and minor_words.has(word.key))
      or (at > 0 and stops.plain(sample[line[at - 1].end..word.start]).ends_with("-"))
    if is_lowercase and not is_excused { return false }
  }

  true
}

// Whether `previous` is a minor word, with only spaces between it and `word`.
fn is_minor_word_before(sample: Str, previous: Word, word: Word) -> Bool {
  minor_words.has(previous.key)
    and not previous.is_in_address
    and stops.plain(sample[previous.end..word.start]).is_blank()
}
