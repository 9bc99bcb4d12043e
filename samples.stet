// Turns a well-written sample into sightings, and decides how much each capital in it proves.

import ./counts { Counts, Sighting, Topic }
import ./headings { Style }
import ./spelling { Spelling, lowercase, spelling_of }
import ./words { Word }

type Evidence =
  | firm       // The writer chose this spelling for the word itself.
  | weak       // The word's position may be the reason for its capitals.
  | worthless  // Every letter around it is a capital too.

data Use { word: Word, spelling: Spelling, evidence: Evidence }

pub fn count_sample(edit counts: Counts, sample: Str) {
  uses = read_uses(sample)
  for at in 0..uses.size { counts.add_all(sightings_at(uses, at)) }
}

fn read_uses(sample: Str) -> List<Use> {
  found = words.split(sample)
  var uses = List<Use>(), style = Style.prose
  for at, word in found {
    if word.starts_line { style = headings.style_of(sample, first_line(found[at..])) }
    spelling = spelling_of(sample[word.start..word.end])
    evidence = weigh(spelling, style, invites_capital(word))
    uses.push(Use { word, spelling, evidence })
  }

  uses
}

fn first_line(words: [Word]) -> [Word] {
  next = words[1..].find_where(word => word.starts_line) else return words
  words[..next + 1]
}

// Lines of verse, lists and transcripts begin with capitals too.
fn invites_capital(word: Word) -> Bool { word.starts_line or word.gap is not :space | :pause }

fn weigh(spelling: Spelling, style: Style, invites_capital: Bool) -> Evidence {
  match style {
    :all_capitals => :worthless
    :heading => :weak
    :prose => if invites_capital and spelling != lowercase { :weak } else { :firm }
  }
}

fn sightings_at(uses: [Use], at: Size) -> List<Sighting> {
  use = uses[at]
  topic: Topic = match use.evidence {
    :firm => :word(use.word.key)
    :weak => :discounted(use.word.key)
    :worthless => return []
  }

  [Sighting { topic, form: [use.spelling] }]
}
