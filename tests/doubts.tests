// Which words are marked, for what reason, and where the marks go.

import unicode
import ./documents { Document, vocabulary, written }
import ./helpers { annotated, taught }

fn annotated_after(sample: Str, text: Str) -> Text { annotated(taught([sample]), text) }

test annotated_after {
  "We saw Ann.", "ANN, ann, 12, 東京"            => "Ann, Ann, 12, 東京"
  "We saw Ann.", "zed, zed"                      => "Zed[unknown_word], zed[unknown_word Zed]"
  "Ann ran.", "ann, ann"                         => "Ann, ann[weak_evidence Ann]"
  "NASA ran.", "ran, nasa"                       => "Ran, NASA[weak_evidence nasa]"
  "We left New York.", "left, york"              => "Left, York[weak_evidence york]"
  "It may, in May.", "may, may"                  => "May, may[mixed_usage May]"
  "It may, may, may, May.", "may, may"           => "May, may[mixed_usage May]"
  "It may, may, may, may, May.", "may, may"      => "May, may"
  "A smith, Jo Smith, Al Smith.", "smith, smith" => "Smith, smith[mixed_usage Smith]"
  "It may, may, in May.", "in may"               => "In May[rare_phrase may]"
  "It may, may, may, in May, in May.", "in may"  => "In May"
  "So, in may, in May.", "in may"                => "In may[mixed_usage May]"
  "So, in May, in May, may be.", "in may be"     => "In May[mixed_usage may] be"
  "It is new, in New York.", "in new york"       => "In New York"
  "New York is new.", "is new york"              => "Is new[weak_evidence New] York"
  "So, a, b.", "a: b"                            => "A: b[unclear_opening B]"
  "So, a: b.", "a: b"                            => "A: b"
  "So, ca. ten.", "ca. ten"                      => "Ca. ten[unclear_opening Ten]"
  "So, ca. ten, ca. ten.", "ca. ten"             => "Ca. ten"
}

test "a phrase that's seen once is marked where a commoner one inside it disagrees" {
  expect annotated_after("a Red Car Co, red car, red car.", "a, red car co")
    == "A, Red[mixed_usage red] Car[mixed_usage car] Co"
}

test "a word that names spell in two ways is marked" {
  sample = "We met Ann DeVito, Bo Devito{each(".", ", Al DeVito, Di Devito, Devito.")}"
  expect annotated(taught([sample]), "devito") == "Devito[mixed_usage DeVito]"
}

test "each doubt is about one word, and its alternatives are other cases of it" (
  sample: Document,
  input: Document,
) {
  restored = taught([written(sample)]).restore(written(input))
  var done = 0
  for doubt in restored.doubts {
    expect done <= doubt.start < doubt.end
    word = restored.text[doubt.start..doubt.end]
    expect vocabulary.any(known => unicode.equals_no_case(known.trim_suffix("'s"), word))
    expect doubt.alternatives.all(other => other != word and unicode.equals_no_case(other, word))
    expect doubt.reason is :unknown_word or not doubt.alternatives.is_empty()
    done = doubt.end
  }
}

test "doubts are marked in a copy of the text" {
  restored = taught(["We saw Émile."]).restore("ÉMILE SAW ÆSOP'S, ÉMILE")
  expect restored.text == "Émile saw æsop's, Émile"
  expect restored.marked() == "Émile saw [æsop?]'s, Émile"
  expect restored.marked("<i>", "</i>") == "Émile saw <i>æsop</i>'s, Émile"
}

test "each of several doubts is marked in its place, though case changes the size of words" {
  restored = taught(["So, Ⱥb."]).restore("\u{212A}G ⱥb, ⱥc. ⱥd-ẞE ⱥb ZED")
  expect restored.marked() == "[Kg?] Ⱥb, [ⱥc?]. [Ⱥd?]-[ße?] Ⱥb [zed?]"
}
