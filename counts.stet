// Counts how often each thing was seen in each form. The counts keep no trace of the order in which
// things were seen, so nothing that's decided from them can depend on it.

part counting_order, prefix_openings

import ./spelling { Spelling, lowercase }
import ./stops { Stop }

// What a count is about. Each holds the key of a word, or several with spaces between them.
pub type Topic =
  | word(Text)                // The word in running text, outside any name of several words.
  | name_part(Text)           // The word in such a name, as "New" is in "New York".
  | discounted(Text)          // The word where its capitals prove little.
  | lettered_label(Text)      // The word as a label such as "(i)", which is no use of the word.
  | phrase(Text)              // Neighbors in running text, or a title and the word after it.
  | firm_title(Text, Size)    // The same, if the title at that place wasn't discounted.
  | opening_name(Text)        // Two neighbors with capitals, of which the first opened a sentence.
  | after(Stop, Text)         // Whichever word follows a stop. Only a period has a key.
  | after_prefix(Stop, Text)  // A capitalized word after a line's prefix, which `after` omits.

// Whether a period ends a sentence depends on the word before it, so each word's is counted apart.
pub fn topic_after(stop: Stop, previous: Str) -> Topic {
  :after(stop, if stop is :period | :abbreviation { previous } else { "" })
}

// One spelling for each word of a topic.
pub type Form = List<Spelling>

pub data Sighting { topic: Topic, form: Form }

pub data Count { form: Form, times: Int }

// The forms in which one topic was seen, sorted by form.
pub type Tally { pub readonly counts: List<Count> = [] }

// `openings` is a running total, so that restoring needn't go through the words after each prefix.
pub type Counts { tallies: Map<Topic, Tally> = Map(), openings: Map<Stop, Int> = Map() }
  claim every _, tally in @tallies { not tally.counts.is_empty() }
  claim are_totals(@openings, @tallies)

Tally is Equal
Counts is Equal

pub fn Counts.new() -> Counts { Counts {} }

pub fn Counts.add_all(edit self, sightings: [Sighting]) {
  claim every topic: Topic {
    @seen(topic) == with_sightings((old self).seen(topic), topic, sightings)
  }

  claim every topic: Topic {
    @get(topic) == (old self).get(topic) or any sighting in sightings { sighting.topic == topic }
  }

  for at, sighting in sightings {
    invariant every topic: Topic {
      @seen(topic) == with_sightings((old self).seen(topic), topic, sightings[..at])
    }

    invariant every topic: Topic {
      @tallies.get(topic) == (old @tallies).get(topic)
        or any earlier in sightings[..at] { earlier.topic == topic }
    }

    @add(sighting)
  }
}

fn Counts.add(edit self, sighting: Sighting) {
  claim @seen(sighting.topic) == with_form((old self).seen(sighting.topic), sighting.form)
  claim every topic: Topic {
    topic == sighting.topic or @get(topic) == (old self).get(topic)
  }

  edit tally = @tallies.get_or_insert(sighting.topic, Tally {})
  is_first_small = sighting.form == [lowercase] and not tally.has_small()
  tally.add(sighting.form)
  proof one_more_sighting(old @tallies, @tallies, sighting.topic, is_first_small)
  update_openings(edit @openings, @tallies, sighting.topic, is_first_small)
}

pub fn Counts.get(self, topic: Topic) -> read Tally? {
  from self

  @tallies.get(topic)
}

// Whether nothing was counted of this word, or of any phrase that it's in.
pub spec fn Counts.lacks(self, key: [u8]) -> Bool {
  every topic: Topic { not is_about(topic, key) or @get(topic) is none }
}

pub spec fn is_about(topic: Topic, key: [u8]) -> Bool {
  match topic {
    :word(other) | :name_part(other) | :discounted(other) | :lettered_label(other) => other == key
    :phrase(keys) => keys.bytes.parts(' ').has(key)
    :firm_title(_, _) | :opening_name(_) | :after(_, _) | :after_prefix(_, _) => false
  }
}

fn Tally.add(edit self, form: Form) {
  claim @seen() == with_form((old self).seen(), form)
  claim not @counts.is_empty()
  claim @counts.sum(count => count.times) == (old @counts).sum(count => count.times) + 1
  claim @has_small() == ((old self).has_small() or form == [lowercase])

  at = @counts.find_where(count => count.form >= form) else @counts.size
  proof passes_smaller_forms(@seen(), form, at)
  if at < @counts.size and @counts[at].form == form {
    @counts[at].times += 1
  } else {
    @counts.insert(at, Count { form, times: 1 })
  }
}

pub fn Tally.times(self, form: Form) -> Int {
  @counts.first_where(count => count.form == form)?.times else 0
}

// The commonest form. A tie goes to the form that sorts first, and lowercase sorts before the rest.
pub fn Tally.favorite(self) -> read Count {
  claim @counts.has(result) and @counts.all(count => count.times <= result.times)

  @counts.min_by(count => -count.times) else panic("a tally is only made to count a sighting")
}
