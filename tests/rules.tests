// The rules in NOTES.md, tried on generated documents through the public interface.

import random
import unicode
import ../capitals { Lines, Restorer }
import ./documents { Casing, Document, Entries, Piece, Title, cased, lines_of, vocabulary, written }
import ./helpers { chars_with, taught }

test "only case changes, and the input's case has no effect" (
  sample: Document,
  input: Document,
  lines: Lines,
) {
  restorer = taught([written(sample)])
  text = written(input)
  restored = restorer.restore(text, lines)
  expect unicode.equals_no_case(restored.text, text)
  expect restorer.restore(unicode.lower(text), lines) == restored
  expect restorer.restore(unicode.upper(text), lines) == restored
  expect restorer.restore(restored.text, lines) == restored
}

test "any text can be learned from and restored" (sample: Text, text: Text) {
  restored = taught([sample, text]).restore(text + sample)
  expect unicode.equals_no_case(restored.text, text + sample)
  expect restored.marked("", "") == restored.text
}

test "the order of the samples has no effect" (
  documents: [Document; 4],
  input: Document,
  seed: u64,
) {
  samples = documents.map(written)
  var shuffled = copy samples, rng = random.new(seed)
  rng.shuffle(edit shuffled)
  text = written(input) + samples.join(" ")
  expect taught(shuffled).restore(text) == taught(samples).restore(text)
}

test "with a glossary too, only case changes, and the input's case has no effect" (
  sample: Document,
  entries: Entries,
  input: Document,
  lines: Lines,
) {
  var restorer = taught([written(sample)])
  restorer.add_glossary(lines_of(entries).join("\n"))
  text = written(input) + entries.map(entry => written(entry)).join("")
  restored = restorer.restore(text, lines)
  expect unicode.equals_no_case(restored.text, text)
  expect restorer.restore(unicode.lower(text), lines) == restored
  expect restorer.restore(unicode.upper(text), lines) == restored
}

test "any text can be a glossary" (entries: Text, text: Text, lines: Lines) {
  var restorer = Restorer.new()
  restorer.add_glossary(entries)
  expect unicode.equals_no_case(restorer.restore(text + entries, lines).text, text + entries)
}

test "the order of glossaries and entries has no effect, and nor has repeating them" (
  sample: Document,
  entries: Entries,
  input: Document,
  seed: u64,
) {
  listed = lines_of(entries)
  var in_order = taught([written(sample)])
  in_order.add_glossary(listed.join("\n"))

  var rng = random.new(seed), shuffled = listed + listed.filter(_ => rng.below(2) == 0)
  rng.shuffle(edit shuffled)
  early = rng.below(shuffled.size + 1)
  var mixed = Restorer.new()
  mixed.add_glossary(shuffled[..early].join("\r\n"))
  mixed.learn(written(sample))
  for entry in shuffled[early..] { mixed.add_glossary(entry) }

  text = written(input) + listed.join(" ")
  expect mixed.restore(text) == in_order.restore(text)
}

test "whatever else is listed or learned, a name comes back as listed or is offered" (
  sample: Document,
  entries: Entries,
  before: Document,
  after: Document,
  casings: [Casing; 2],
) {
  name = [cased("new", casings[0]), cased("york", casings[1])]
  var restorer = taught([written(sample)])
  restorer.add_glossary(lines_of(entries).join("\n"))
  restorer.add_glossary("zed {name[0]} {name[1]}")
  restored = restorer.restore("{written(before)}zed new york {written(after)}")
  start = (restored.text.lower_ascii().find_bytes("zed") else panic("only case changes")) + 4
  for (from_byte, wanted) in [(start, name[0]), (start + 4, name[1])] {
    expect restored.text[from_byte..].starts_with(wanted)
      or restored.doubts.any(doubt => doubt.start == from_byte and doubt.alternatives.has(wanted))
  }
}

test "each doubt is about one word, and its alternatives are other cases of it" (
  sample: Document,
  input: Document,
) {
  restored = taught([written(sample)]).restore(written(input))
  var done = 0
  for doubt in restored.doubts {
    expect done <= doubt.start < doubt.end
    word = restored.text[doubt.start..doubt.end]
    expect vocabulary.any(known => unicode.equals_no_case(known.trim_suffix("'s"), word))
    expect doubt.alternatives.all(other => other != word and unicode.equals_no_case(other, word))
    expect doubt.reason is :unknown_word or not doubt.alternatives.is_empty()
    done = doubt.end
  }
}

test "a phrase outranks whatever its words do apart" (
  habits: Document,
  first: Casing,
  second: Casing,
) {
  phrase = written([
    Piece { word: 0, casing: first, separator: :space },
    Piece { word: 1, casing: second, separator: :comma },
  ])
  apart = written(habits.map(piece => Piece { ..piece, separator: :comma }))
  restorer = taught(["so, {apart}so. ".repeat(9), "so, {phrase}so."])
  expect restorer.restore("so, new york, so.").text == "So, {phrase}so."
}

test "a phrase with a title is spelled the samples' way too" (
  habits: Document,
  title: Title,
  casings: [Casing; 4],
) {
  phrase = "{cased("of", casings[0])} {cased(title.name, casings[1])}. "
    + "{cased("new", casings[2])} {cased("york", casings[3])}"
  apart = written(habits.map(piece => Piece { ..piece, separator: :comma }))
  restorer = taught(["so, {apart}so. ".repeat(9), "so, {phrase}, so."])
  expect restorer.restore("so, of {title.name}. new york, so.").text == "So, {phrase}, so."
}

test "openings and headings never outvote running text" (noise: Document, casing: Casing) {
  word = written([Piece { word: 0, casing, separator: :comma }])
  openings = written(noise.map(piece => Piece { ..piece, casing: :title, separator: :paragraph }))
  headings = "# " + written(noise.map(piece => Piece { ..piece, separator: :space }))
  restorer = taught([openings.replace("\n\n", " ran. "), headings, "so, {word}so."])
  expect restorer.restore("so, new, so.").text == "So, {word}so."
}

test "a word that the samples don't have is marked" (
  sample: Document,
  before: Document,
  after: Document,
) {
  marked = taught([written(sample)]).restore("{written(before)}zed {written(after)}").marked()
  expect marked.lower_ascii().contains("[zed?]")
}
