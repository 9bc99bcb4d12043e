// Chooses a spelling for each word of a flattened text, from what the samples showed.

import ./counts { Counts }
import ./spelling { Spelling, as_opening, lowercase }
import ./words { Word }

pub fn choose(counts: Counts, words: [Word], at: Size) -> Spelling {
  habit = habit_of(counts, words[at].key)
  if words[at].gap is :opening { as_opening(habit) } else { habit }
}

fn habit_of(counts: Counts, key: Str) -> Spelling {
  tally = counts.get(:word(key)) else return lowercase
  tally.favorite().form[0]
}
