// The proof that the order of counting leaves no trace.

part of counts

// A Count with no limit on its size.
pub spec data Seen { form: Form, times: Int }

spec fn Tally.seen(self) -> [Seen] {
  @counts.map(count => Seen { form: count.form, times: count.times })
}

// All that's known about a topic, in the order in which a reader of its tally finds it.
pub spec fn Counts.seen(self, topic: Topic) -> [Seen] {
  if @tallies.get(topic) is some(tally) { tally.seen() } else { [] }
}

spec fn with_form(seen: [Seen], form: Form) -> [Seen] {
  if seen.size == 0 or form < seen[0].form { return [Seen { form, times: 1 }] + seen }
  if form == seen[0].form { return [Seen { form, times: seen[0].times + 1 }] + seen[1..] }
  [seen[0]] + with_form(seen[1..], form)
}

pub spec fn with_sightings(seen: [Seen], topic: Topic, sightings: [Sighting]) -> [Seen] {
  last = sightings.last() else return seen
  before = with_sightings(seen, topic, sightings[..sightings.size - 1])
  if last.topic == topic { with_form(before, last.form) } else { before }
}

// Counting two batches in either order leaves a topic with the same tally.
pub proof fn batches_commute(seen: [Seen], topic: Topic, one: [Sighting], other: [Sighting]) {
  claim with_sightings(with_sightings(seen, topic, one), topic, other)
    == with_sightings(with_sightings(seen, topic, other), topic, one)

  if other.last() is some(last) {
    rest = other[..other.size - 1]
    batches_commute(seen, topic, one, rest)
    form_commutes_with_batch(with_sightings(seen, topic, rest), topic, one, last.form)
  }
}

proof fn form_commutes_with_batch(seen: [Seen], topic: Topic, batch: [Sighting], form: Form) {
  claim with_form(with_sightings(seen, topic, batch), form)
    == with_sightings(with_form(seen, form), topic, batch)

  if batch.last() is some(last) {
    rest = batch[..batch.size - 1]
    form_commutes_with_batch(seen, topic, rest, form)
    forms_commute(with_sightings(seen, topic, rest), form, last.form)
  }
}

proof fn forms_commute(seen: [Seen], a: Form, b: Form) {
  claim with_form(with_form(seen, a), b) == with_form(with_form(seen, b), a)

  if seen.size > 0 { forms_commute(seen[1..], a, b) }
}

proof fn passes_smaller_forms(seen: [Seen], form: Form, at: Int) {
  require 0 <= at <= seen.size, every i in 0..at { seen[i].form < form }
  claim with_form(seen, form) == seen[..at] + with_form(seen[at..], form)

  if at > 0 { passes_smaller_forms(seen[1..], form, at - 1) }
}

pub proof fn batches_join(seen: [Seen], topic: Topic, one: [Sighting], other: [Sighting]) {
  claim with_sightings(with_sightings(seen, topic, one), topic, other)
    == with_sightings(seen, topic, one + other)

  if other.size > 0 {
    rest = other[..other.size - 1]
    batches_join(seen, topic, one, rest)
  }
}

// A reader can tell no more of a tally than `seen` does.
pub proof fn same_tally(one: Counts, other: Counts, topic: Topic) {
  require one.seen(topic) == other.seen(topic)
  claim one.get(topic) == other.get(topic)
}
