// Counts the capitals that show a sentence beginning after a line's prefix, which is a label or a
// dotted number. A capital only shows that once some sample has its word small, and that sample may
// come earlier or later.

part of counts

// How many capitals show that a sentence begins after this kind of prefix.
pub fn Counts.openings_after(self, prefix: Stop) -> Int { @openings.get(prefix) else 0 }

// `tallies` has just had a sighting of `counted`, which may be the first that's small. This runs
// for every sighting, so it's inlined.
inline fn update_openings(
  edit openings: Map<Stop, Int>,
  tallies: Map<Topic, Tally>,
  counted: Topic,
  is_first_small: Bool,
) {
  proved require not is_first_small or has_small(tallies, counted)
  claim every stop: Stop {
    if stop.follows_prefix {
      (openings.get(stop) else 0)
        == ((old openings).get(stop) else 0) + newly_shown(tallies, stop, counted, is_first_small)
    }
  }

  match counted {
    :after_prefix(stop, key) if is_seen_small(tallies, key) => openings.get_or_insert(stop, 0) += 1
    :word(key) if is_first_small and not has_small(tallies, :discounted(key)) =>
      add_openings_of(edit openings, tallies, key)
    :discounted(key) if is_first_small and not has_small(tallies, :word(key)) =>
      add_openings_of(edit openings, tallies, key)
    else => {}
  }
}

// Adds the capitals that were waiting for this word to be seen small.
fn add_openings_of(edit openings: Map<Stop, Int>, tallies: Map<Topic, Tally>, key: Str) {
  claim every stop: Stop {
    if stop.follows_prefix {
      (openings.get(stop) else 0)
        == ((old openings).get(stop) else 0) + times_seen(tallies, :after_prefix(stop, key))
    }
  }

  for at, stop in Stop.all {
    invariant every kind: Stop {
      (openings.get(kind) else 0)
        == ((old openings).get(kind) else 0)
          + (if kind.follows_prefix and Int(kind) < at {
            times_seen(tallies, :after_prefix(kind, key))
          } else {
            0
          })
    }

    if stop.follows_prefix and tallies.get(:after_prefix(stop, key)) is some(tally) {
      openings.get_or_insert(stop, 0) += tally.counts.sum(count => count.times)
    }
  }
}

// A small word is never part of a name, and a label is no use of the word.
fn is_seen_small(tallies: Map<Topic, Tally>, key: Str) -> Bool {
  has_small(tallies, :word(key)) or has_small(tallies, :discounted(key))
}

fn has_small(tallies: Map<Topic, Tally>, topic: Topic) -> Bool {
  tallies.get(topic) is some(tally) and tally.has_small()
}

fn Tally.has_small(self) -> Bool { @counts.any(count => count.form == [lowercase]) }

// Each total is all the capitals after its kind of prefix whose word has been seen small.
spec fn are_totals(openings: Map<Stop, Int>, tallies: Map<Topic, Tally>) -> Bool {
  every stop: Stop {
    if stop.follows_prefix {
      (openings.get(stop) else 0) == shown_in(tallies, stop, tallies.keys())
    }
  }
}

spec fn shown_in(tallies: Map<Topic, Tally>, prefix: Stop, topics: [Topic]) -> Int {
  topics.sum(topic => shown_by(tallies, prefix, topic))
}

spec fn shown_by(tallies: Map<Topic, Tally>, prefix: Stop, topic: Topic) -> Int {
  if topic is :after_prefix(stop, key) and stop == prefix and is_seen_small(tallies, key) {
    times_seen(tallies, topic)
  } else {
    0
  }
}

spec fn times_seen(tallies: Map<Topic, Tally>, topic: Topic) -> Int {
  if tallies.get(topic) is some(tally) { tally.counts.sum(count => count.times) } else { 0 }
}

// How many more capitals after `prefix` show an opening, now that `counted` has another sighting.
spec fn newly_shown(
  tallies: Map<Topic, Tally>,
  prefix: Stop,
  counted: Topic,
  is_first_small: Bool,
) -> Int {
  match counted {
    :after_prefix(stop, key) if stop == prefix and is_seen_small(tallies, key) => 1
    :word(key) | :discounted(key)
      if is_first_small
        and not (has_small(tallies, :word(key)) and has_small(tallies, :discounted(key))) =>
          times_seen(tallies, :after_prefix(prefix, key))
    else => 0
  }
}

// One more sighting of `counted` adds just `newly_shown` to what the tallies show.
proof fn one_more_sighting(
  before: Map<Topic, Tally>,
  after: Map<Topic, Tally>,
  counted: Topic,
  is_first_small: Bool,
) {
  require every topic: Topic {
    times_seen(after, topic) == times_seen(before, topic) + (if topic == counted { 1 } else { 0 })
  }

  require every topic: Topic {
    has_small(after, topic) == (has_small(before, topic) or (topic == counted and is_first_small))
  }

  require not (is_first_small and has_small(before, counted))
  claim every stop: Stop {
    shown_in(after, stop, after.keys())
      == shown_in(before, stop, before.keys()) + newly_shown(after, stop, counted, is_first_small)
  } by {
    totals_differ_at(after, before, stop, affected_by(counted, stop))
  }
}

// If two sets of tallies only differ in what one topic shows, their totals differ by just that.
proof fn totals_differ_at(
  one: Map<Topic, Tally>,
  other: Map<Topic, Tally>,
  prefix: Stop,
  changed: Topic,
) {
  require every topic: Topic {
    topic == changed or shown_by(one, prefix, topic) == shown_by(other, prefix, topic)
  }

  claim shown_in(one, prefix, one.keys()) - shown_by(one, prefix, changed)
    == shown_in(other, prefix, other.keys()) - shown_by(other, prefix, changed)

  sums_differ_at(one, other, prefix, changed, one.keys(), other.keys())
}

spec fn shown_among(
  tallies: Map<Topic, Tally>,
  prefix: Stop,
  topics: [Topic],
  topic: Topic,
) -> Int {
  if topics.has(topic) { shown_by(tallies, prefix, topic) } else { 0 }
}

proof fn sums_differ_at(
  one: Map<Topic, Tally>,
  other: Map<Topic, Tally>,
  prefix: Stop,
  changed: Topic,
  left: [Topic],
  right: [Topic],
) {
  require left.all_distinct(topic => topic), right.all_distinct(topic => topic)
  require every topic: Topic {
    topic == changed
      or shown_among(one, prefix, left, topic) == shown_among(other, prefix, right, topic)
  }

  decreases left.size + right.size
  claim shown_in(one, prefix, left) - shown_among(one, prefix, left, changed)
    == shown_in(other, prefix, right) - shown_among(other, prefix, right, changed)

  // Leaving one topic out of both lists takes as much from each side.
  if (left.last() else right.last()) is some(last) {
    leaving_out(one, prefix, left, last)
    leaving_out(other, prefix, right, last)
    sums_differ_at(one, other, prefix, changed, all_but(left, last), all_but(right, last))
  }
}

spec fn all_but(topics: [Topic], topic: Topic) -> [Topic] {
  if topics.find(topic) is some(at) { topics.without(at) } else { topics }
}

proof fn leaving_out(tallies: Map<Topic, Tally>, prefix: Stop, topics: [Topic], left_out: Topic) {
  require topics.all_distinct(topic => topic)

  spec rest = all_but(topics, left_out)
  claim rest.all_distinct(topic => topic)
  claim every topic: Topic { rest.has(topic) == (topics.has(topic) and topic != left_out) }
  claim shown_in(tallies, prefix, rest)
    == shown_in(tallies, prefix, topics) - shown_among(tallies, prefix, topics, left_out)
}

// The topic whose capitals may show more once `counted` has another sighting.
spec fn affected_by(counted: Topic, prefix: Stop) -> Topic {
  if counted is :word(key) | :discounted(key) { :after_prefix(prefix, key) } else { counted }
}

// The totals depend on the tallies alone, and so not on the order of the samples.
pub proof fn same_openings(one: Counts, other: Counts, prefix: Stop) {
  require every topic: Topic { one.get(topic) == other.get(topic) }
  claim if prefix.follows_prefix { one.openings_after(prefix) == other.openings_after(prefix) }

  // The lemma lets one topic differ. None does here, so it gets one that adds nothing to a total.
  totals_differ_at(one.tallies, other.tallies, prefix, :word(""))
}
