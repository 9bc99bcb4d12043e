// Counts the capitals that show a sentence beginning after a label. A capital only shows that once
// some sample has its word small, and that sample may come earlier or later.

part of counts

// How many capitals show that a sentence begins after this kind of label.
pub fn Counts.openings_after(self, label: Stop) -> Int { @openings.get(label) else 0 }

// Adds the capitals that were waiting for this word to be seen small.
fn add_openings_of(edit openings: Map<Stop, Int>, tallies: Map<Topic, Tally>, key: Str) {
  for stop in Stop.all {
    if stop.is_label and tallies.get(:after_label(stop, key)) is some(tally) {
      openings.get_or_insert(stop, 0) += tally.counts.sum(count => count.times)
    }
  }
}

// A small word is never part of a name, and a label is no use of the word.
fn is_seen_small(tallies: Map<Topic, Tally>, key: Str) -> Bool {
  has_small(tallies, :word(key)) or has_small(tallies, :discounted(key))
}

fn has_small(tallies: Map<Topic, Tally>, topic: Topic) -> Bool {
  tallies.get(topic) is some(tally) and tally.has_small()
}

fn Tally.has_small(self) -> Bool { @counts.any(count => count.form == [lowercase]) }
