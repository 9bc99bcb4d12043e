// Learns how words are capitalized from well-written samples, and restores the case of text that
// arrived in all capitals or all lowercase.

pub module

import unicode
import ./choices
import ./counts { Counts }
import ./samples
import ./spelling { spell }
import ./words

// What has been learned from the samples so far.
pub type Restorer { counts: Counts }

pub data Restored { text: Text }

pub fn Restorer.new() -> Restorer { Restorer { counts: Counts.new() } }

// Learns from one well-edited document. Documents can come in any order.
pub fn Restorer.learn(edit self, sample: Str) { samples.count_sample(edit @counts, sample) }

// Returns `text` with its case restored. The case that it has now is ignored.
pub fn Restorer.restore(self, text: Str) -> Restored { @restore_flat(unicode.fold_simple(text)) }

// This never sees the original text, so it can't be swayed by its case.
fn Restorer.restore_flat(self, flat: Str) -> Restored {
  found = words.split(flat)
  chosen = choices.choose_all(@counts, found)
  var text = "", done = 0
  for at, word in found {
    text.add(flat[done..word.start])
    text.add(spell(flat[word.start..word.end], chosen[at]))
    done = word.end
  }

  text.add(flat[done..])
  Restored { text }
}
