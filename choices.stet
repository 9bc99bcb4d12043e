// Chooses a spelling for each word of a flattened text, from what the samples showed.

import ./counts { Counts }
import ./spelling { Spelling, as_opening, capitalized, lowercase }
import ./words { Word }

pub fn choose(counts: Counts, words: [Word], at: Size) -> Spelling {
  habit = habit_of(counts, words[at].key)
  if words[at].gap is :opening { as_opening(habit) } else { habit }
}

fn habit_of(counts: Counts, key: Str) -> Spelling {
  if counts.get(:word(key)) is some(tally) { return tally.favorite().form[0] }
  hints = counts.get(:discounted(key)) else return lowercase

  // An opening or a heading explains one leading capital, but not "NASA" or "iPhone".
  hint = hints.favorite().form[0]
  if hint == capitalized { lowercase } else { hint }
}
