import ./spelling { capitalized, lowercase }

fn counted(sightings: [Sighting]) -> Counts {
  var counts = Counts.new()
  counts.add_all(sightings)
  counts
}

fn favorite_of(spellings: [Spelling]) -> Count {
  counts = counted(spellings.map(seen => Sighting { topic: :word("may"), form: [seen] }))
  (counts.get(:word("may")) else panic("nothing was counted")).favorite()
}

test favorite_of {
  [capitalized, lowercase, capitalized] => Count { form: [capitalized], times: 2 }
  [capitalized, lowercase]              => Count { form: [lowercase], times: 1 }
  [lowercase, capitalized]              => Count { form: [lowercase], times: 1 }
  [[0, 1, 2], capitalized]              => Count { form: [capitalized], times: 1 }
}

test "topics are counted apart" {
  counts = counted([Sighting { topic: :discounted("may"), form: [capitalized] }])
  expect counts.get(:word("may")) is none
}

// With so few topics and forms, sightings often meet.
fn sighting_of(bits: [Bool; 4]) -> Sighting {
  spelling: Spelling = [Size(0), 1, 2].filter(place => bits[place])
  Sighting { topic: :word(if bits[3] { "may" } else { "new" }), form: [spelling] }
}

test "the order of sightings leaves no trace" (first: List<[Bool; 4]>, second: List<[Bool; 4]>) {
  expect counted((first + second).map(sighting_of)) == counted((second + first).map(sighting_of))
}
