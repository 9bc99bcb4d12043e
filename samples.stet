// Turns a well-written sample into sightings of its words, its phrases and what follows its stops.

part evidence, fair_sightings

import ./capacity { max_list_size }
import ./counts { Counts, Sighting, Topic, batches_join, topic_after, with_sightings }
import ./headings { Style }
import ./phrases
import ./spelling { Spelling, capitalized, has_case, has_cased_letter, lowercase, spelling_of }
import ./words { Word, is_title }

// All that a sample teaches.
pub spec fn sightings_in(sample: Str) -> [Sighting] {
  opaque
  found = words.split_sample(sample)
  uses = read_uses(sample, found)
  sightings_before(found, uses, uses.size) + stop_sightings(found, uses)
}

spec fn sightings_before(words: [Word], uses: [Use], end: Int) -> [Sighting] {
  if not (0 < end <= max_list_size and is_well_weighed(words, uses)) { return [] }
  sightings_before(words, uses, end - 1) + sightings_at(words, uses, end - 1)
}

pub fn count_sample(edit counts: Counts, sample: Str) {
  // What a sample adds doesn't depend on what was counted before it.
  claim every topic: Topic {
    counts.seen(topic) == with_sightings((old counts).seen(topic), topic, sightings_in(sample))
  }

  claim every topic: Topic {
    counts.get(topic) == (old counts).get(topic) or could_teach(sample, topic)
  }

  found = words.split_sample(sample)
  uses = read_uses(sample, found)
  for at in 0..uses.size {
    invariant every topic: Topic {
      counts.seen(topic)
        == with_sightings((old counts).seen(topic), topic, sightings_before(found, uses, at))
    }

    invariant every topic: Topic {
      counts.get(topic) == (old counts).get(topic) or could_teach(sample, topic)
    }

    sightings = sightings_at(found, uses, at)
    prove every sighting in sightings { could_teach(sample, sighting.topic) } by {
      fair_sightings_teach(sample, sighting, at)
    }

    counts.add_all(sightings)
    prove every topic: Topic {
      counts.seen(topic)
        == with_sightings((old counts).seen(topic), topic, sightings_before(found, uses, at + 1))
    } by {
      batches_join(
        (old counts).seen(topic),
        topic,
        sightings_before(found, uses, at),
        sightings_at(found, uses, at),
      )
    }
  }

  counts.add_all(stop_sightings(found, uses))
  prove every topic: Topic {
    counts.seen(topic) == with_sightings((old counts).seen(topic), topic, sightings_in(sample))
  } by {
    batches_join(
      (old counts).seen(topic),
      topic,
      sightings_before(found, uses, uses.size),
      stop_sightings(found, uses),
    )
  }
}

// The sightings of word number `at`, and of the phrases that begin with it.
fn sightings_at(words: [Word], uses: [Use], at: Size) -> List<Sighting> {
  proved require is_well_weighed(words, uses)

  // A discounted capital stays out of the counts of running text, except in a phrase that holds a
  // title and the word after it. The title's own stays out of `firm_title`.
  claim every sighting in result { is_fair(sighting, words, uses, at) }

  // A word has one vote at most, and running text always has one.
  claim every i in 1..result.size { not is_about_one_word(result[i]) }
  claim if is_running_text(words[at], uses[at]) {
    result.first()?.topic is some(:word(_) | :name_part(_))
  }

  key = words[at].key
  topic: Topic = match uses[at].evidence {
    :firm if is_inside_name(uses, at) or is_inside_name(uses, at + 1) => :name_part(key)
    :firm => :word(key)
    :weak => :discounted(key)
    :lettered_label => :lettered_label(key)
    :worthless => return []
  }

  var sightings: List<Sighting> = [Sighting { topic, form: [uses[at].spelling] }]
  for end in at + 2..=min(at + phrases.longest, uses.size) {
    invariant every sighting in sightings { is_fair(sighting, words, uses, at) }
    invariant every i in 1..sightings.size { not is_about_one_word(sightings[i]) }

    phrase = phrases.key_of(words[at..end]) else break
    form = uses[at..end].map(use => copy use.spelling)
    if shows_phrase(words[at..end], uses[at..end]) {
      if strands_name_part(uses, at, end) { continue }
      for place in at..end - 1 {
        if is_title(words[place].key) and uses[place].evidence is :firm {
          sightings.push(Sighting { topic: :firm_title(phrase, place - at), form })
        }
      }

      sightings.push(Sighting { topic: :phrase(phrase), form })
    } else if uses[at..end] is [_, second]
        and second.evidence is :firm
        and not form.has(lowercase) {
      sightings.push(Sighting { topic: :opening_name(phrase), form })
    }
  }

  sightings
}

// No word of a phrase may be discounted, except a title and the word after it: "Dr. De Vries" shows
// how "De" is written even where it opens a sentence, or where a line ends after the title.
fn shows_phrase(words: [Word], uses: [Use]) -> Bool {
  claim result == every at, use in uses { use.evidence is :firm or is_excused(words, uses, at) }

  for at, use in uses {
    if use.evidence is not :firm and not is_excused(words, uses, at) { return false }
  }

  true
}

// A second title is only excused by the word after it, since its own capital mustn't get a vote.
fn is_excused(words: [Word], uses: [Use], at: Size) -> Bool {
  (at + 1 < uses.size and uses[at + 1].extends_title)
    or (at > 0 and uses[at].extends_title and not is_title(words[at].key))
}

// Whether the gap before word number `at` lies between two words of a name.
fn is_inside_name(uses: [Use], at: Size) -> Bool { at < uses.size and uses[at].extends_name }

// "the New York office" mustn't teach "the New" or "York office", which hold one word of a name
// without the neighbor that explains its capital. A title and the word after it need no other, so
// "Prof. Dr. van Dyke" does teach "Dr. van", and an opening "Dr. De Vries" teaches "Dr. De".
fn strands_name_part(uses: [Use], start: Size, end: Size) -> Bool {
  (is_inside_name(uses, start)
      and not is_inside_name(uses, start + 1)
      and not uses[start + 1].extends_title)
    or (is_inside_name(uses, end)
      and not is_inside_name(uses, end - 1)
      and not uses[end - 1].extends_title)
}

// How the word after each stop was written, which shows whether that stop begins a sentence.
// A label shows nothing, since "b)" is small even where one does.
fn stop_sightings(words: [Word], uses: [Use]) -> List<Sighting> {
  claim every sighting in result { sighting.topic is :after(_, _) | :after_prefix(_, _) }

  var seen_lowercase = Set<Str>(), sightings = List<Sighting>()
  for at, word in words {
    if uses[at].spelling == lowercase and word.label is none { seen_lowercase.add(word.key) }
  }

  for at, word in words {
    :stop(stop) = word.gap else continue
    if uses[at].style is not :prose or word.label is not none { continue }

    // After a line's prefix, any sample may have the word small, so the counts keep the word too.
    spelling = uses[at].spelling
    if stop.follows_prefix and spelling == capitalized {
      sightings.push(Sighting { topic: :after_prefix(stop, word.key), form: [spelling] })
      continue
    }

    // "U.S. Army" mustn't teach that "U.S." ends a sentence, so a capital only counts against a
    // stop's usual meaning if this sample has the same word in lowercase.
    opens = spelling == capitalized and (stop.usually_opens or seen_lowercase.has(word.key))
    continues =
      spelling == lowercase and has_case(word.key.chars.first() else panic("no word is empty"))
    if opens or continues {
      sightings.push(Sighting { topic: topic_after(stop, words[at - 1].key), form: [spelling] })
    }
  }

  sightings
}
