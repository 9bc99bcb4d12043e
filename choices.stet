// Chooses a spelling for each word of a flattened text, from what the samples showed.

import ./counts { Counts, topic_after }
import ./phrases { Phrase }
import ./spelling { Spelling, as_opening, capitalized, lowercase }
import ./words { Word }

pub fn choose_all(counts: Counts, words: [Word]) -> List<Spelling> {
  var choices = List<Spelling>(), covering = List<Phrase>()
  for at, word in words {
    covering.retain(phrase => at < phrase.end)
    covering.append(phrases.starting_at(counts, words, at))
    choice = choose(counts, word.key, covering, at)
    choices.push(if needs_capital(counts, words, at) { as_opening(choice) } else { choice })
  }

  choices
}

fn needs_capital(counts: Counts, words: [Word], at: Size) -> Bool {
  match words[at].gap {
    :space | :pause | :aside => false
    :opening | :title => true
    :stop(stop) => {
      tally = counts.get(topic_after(stop, words[at - 1].key)) else return stop.usually_opens
      lead = tally.times([capitalized]) - tally.times([lowercase])
      if lead == 0 { stop.usually_opens } else { lead > 0 }
    }
  }
}

// `covering` is the known phrases that the text's word number `at` is in.
fn choose(counts: Counts, key: Str, covering: [Phrase], at: Size) -> Spelling {
  phrase = phrases.strongest(covering) else return habit_of(counts, key)
  phrase.spelling_at(at)
}

fn habit_of(counts: Counts, key: Str) -> Spelling {
  if (counts.get(:word(key)) else counts.get(:name_part(key))) is some(tally) {
    return tally.favorite().form[0]
  }

  hints = counts.get(:discounted(key)) else return lowercase

  // An opening or a heading explains one leading capital, but not "NASA" or "iPhone".
  hint = hints.favorite().form[0]
  if hint == capitalized { lowercase } else { hint }
}
