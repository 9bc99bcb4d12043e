// Learns how words are capitalized from well-written samples, and restores the case of text that
// arrived in all capitals or all lowercase.

pub module

part writing

import unicode
import ./choices { Choice }
import ./counts { Counts, Topic, same_tally, with_sightings }
import ./folding
import ./glossary { Glossary, Passage }
import ./samples
import ./spelling { FullSpelling, has_cased_letter, lowercase, spell }
import ./words { Word }

// What has been learned from the samples so far, and the entries of the glossaries.
pub type Restorer { internal readonly counts: Counts, internal readonly glossary: Glossary }

// `text` differs from the input only in case. `doubts` is its doubtful words, in order.
pub type Restored { pub readonly text: Text, pub readonly doubts: List<Doubt> }
  // Each doubt's range can be sliced from the text, and isn't empty.
  claim every doubt in @doubts {
    doubt.start < doubt.end and @text.is_boundary(doubt.start) and @text.is_boundary(doubt.end)
  }

  // The ranges are in order, and don't overlap.
  claim every at in 1..@doubts.size { @doubts[at - 1].end <= @doubts[at].start }

// The word is `text[start..end]`, counted in bytes of the restored text. `alternatives` is the
// other ways in which it might be written, and can only be empty for an unknown word. An ending
// such as 's is left out, unless it has a capital in the text or in an alternative.
pub data Doubt { start: Size, end: Size, reason: Reason, alternatives: List<Text> }

pub type Reason = choices.Reason
pub type Lines = words.Lines

pub Restored is Equal

pub fn Restorer.new() -> Restorer { Restorer { counts: Counts.new(), glossary: Glossary.new() } }

// Learns from one well-edited document. Documents can come in any order.
pub fn Restorer.learn(edit self, sample: Str) {
  claim every topic: Topic {
    @counts.seen(topic)
      == with_sightings((old @counts).seen(topic), topic, samples.sightings_in(sample))
  }

  // A word's counts in running text only change if this sample has it in running text.
  claim every topic: Topic {
    @counts.get(topic) == (old @counts).get(topic) or samples.could_teach(sample, topic)
  }

  claim identical(@glossary, old @glossary)

  samples.count_sample(edit @counts, sample)
}

// Adds names and terms, one on each line, spelled as in mid-sentence. Glossaries can come in any
// order, before or after the samples.
pub fn Restorer.add_glossary(edit self, entries: Str) {
  claim identical(@counts, old @counts)

  @glossary.add(entries)
}

// Returns `text` with its case restored. The case that it has now is ignored.
pub fn Restorer.restore(self, text: Str, lines: Lines = :wrapped) -> Restored {
  claim unicode.equals_no_case(result.text, text)

  @restore_flat(unicode.fold_simple(text), lines)
}

// Returns the text with `before` and `after` around each doubtful word. Nothing is escaped, so a
// program should read `doubts` instead.
pub fn Restored.marked(self, before: Str = "[", after: Str = "?]") -> Text {
  // Only the marks are added, one pair for each doubt.
  claim result.size == @text.size + @doubts.size * (before.size + after.size)
  claim if before == "" and after == "" { result == @text }

  var marked = "", done = 0
  for doubt in @doubts {
    marked.add("{@text[done..doubt.start]}{before}{@text[doubt.start..doubt.end]}{after}")
    done = doubt.end
  }

  marked + @text[done..]
}

// This never sees the original text, so it can't be swayed by its case.
fn Restorer.restore_flat(self, flat: Str, lines: Lines) -> Restored {
  claim unicode.folded(result.text) == unicode.folded(flat)

  claim every at, word in words.split(flat, lines) {
    if @counts.lacks(word.key)
        and glossary.covering(@glossary.matches(Passage.new(flat, lines)), at).is_empty()
        and flat.slice(word.start, word.end) is some(letters)
        and has_cased_letter(letters) {
      result.marks_as_unknown(flat, word)
    }
  }

  passage = Passage.new(flat, lines)
  write(flat, passage.words, choices.choose_all(@counts, passage.words, @glossary.matches(passage)))
}
