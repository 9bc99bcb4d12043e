// Turns a well-written sample into sightings, and decides how much each capital in it proves.

import ./counts { Counts, Sighting, Topic }
import ./spelling { Spelling, capitalized, spelling_of }
import ./words { Word }

type Evidence =
  | firm  // The writer chose this spelling for the word itself.
  | weak  // The word's position may be the reason for its capitals.

data Use { word: Word, spelling: Spelling, evidence: Evidence }

pub fn count_sample(edit counts: Counts, sample: Str) {
  uses = read_uses(sample)
  for at in 0..uses.size { counts.add_all(sightings_at(uses, at)) }
}

fn read_uses(sample: Str) -> List<Use> {
  var uses = List<Use>()
  for word in take words.split(sample) {
    spelling = spelling_of(sample[word.start..word.end])
    evidence = weigh(spelling, invites_capital(word))
    uses.push(Use { word, spelling, evidence })
  }

  uses
}

// Lines of verse, lists and transcripts begin with capitals too.
fn invites_capital(word: Word) -> Bool { word.starts_line or word.gap is not :space | :pause }

// An opening explains one leading capital, but not "NASA" or "iPhone".
fn weigh(spelling: Spelling, invites_capital: Bool) -> Evidence {
  if invites_capital and spelling == capitalized { :weak } else { :firm }
}

fn sightings_at(uses: [Use], at: Size) -> List<Sighting> {
  use = uses[at]
  topic: Topic = match use.evidence {
    :firm => :word(use.word.key)
    :weak => :discounted(use.word.key)
  }

  [Sighting { topic, form: [use.spelling] }]
}
