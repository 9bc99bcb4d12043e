// The terms in which claims say what a sample may teach. They restate rule 5 of NOTES.md, and
// don't use the code that weighs the evidence.

part of samples

spec fn is_lettered_label(word: Word) -> Bool {
  word.label is not none and has_cased_letter(word.key)
}

// Whether no heading, opening or label could be the reason for how this word was written.
spec fn is_running_text(word: Word, use: Use) -> Bool {
  use.style is :prose
    and not is_lettered_label(word)
    and (use.spelling == lowercase
      or (not word.starts_line
        and not word.follows_dotted_number
        and word.gap is :space | :title | :pause))
}

// Whether word number `at` is a title, and both it and the word after it are in prose.
spec fn is_title_pair(words: [Word], uses: [Use], at: Int) -> Bool {
  0 <= at < min(words.size, uses.size) - 1
    and uses[at].style is :prose
    and words[at + 1].gap is :title
    and words[at + 1].label is none
    and uses[at + 1].style is :prose
}

spec fn is_well_weighed(words: [Word], uses: [Use]) -> Bool {
  uses.size == words.size and every at, use in uses {
    (use.evidence is :firm) == is_running_text(words[at], use)
      and (use.evidence is :worthless
        or (use.evidence is :lettered_label) == is_lettered_label(words[at]))
      and (not use.extends_title or is_title_pair(words, uses, at - 1))
  }
}

// Whether `sighting` is a true report of the words from number `at` on.
spec fn is_fair(sighting: Sighting, words: [Word], uses: [Use], at: Int) -> Bool {
  end = at + sighting.form.size
  if not (0 <= at < end <= min(words.size, uses.size)) { return false }
  if any i, spelling in sighting.form { spelling != uses[at + i].spelling } { return false }
  match sighting.topic {
    :word(key) | :name_part(key) => key == words[at].key and is_running_text(words[at], uses[at])
    :discounted(key) => key == words[at].key
      and not is_running_text(words[at], uses[at])
      and not is_lettered_label(words[at])
    :lettered_label(key) => key == words[at].key and is_lettered_label(words[at])
    :phrase(key) => is_phrase(key, words[at..end]) and every i in at..end {
      is_running_text(words[i], uses[i])
        or (i + 1 < end and is_title_pair(words, uses, i))
        or (i > at and is_title_pair(words, uses, i - 1) and not is_title(words[i].key))
    }
    :firm_title(key, place) => is_phrase(key, words[at..end])
      and at + place < end
      and is_running_text(words[at + place], uses[at + place])
    :opening_name(key) => is_phrase(key, words[at..end])
    :after(_, _) | :after_prefix(_, _) => false
  }
}

spec fn is_phrase(key: [u8], words: [Word]) -> Bool {
  2 <= words.size <= 3 and phrases.are_neighbors(words) and key == phrases.joined_keys(words)
}

spec fn is_about_one_word(sighting: Sighting) -> Bool {
  sighting.topic is :word(_) | :name_part(_) | :discounted(_) | :lettered_label(_)
}

pub spec fn has_word(sample: Str, key: [u8]) -> Bool {
  any word in words.split_sample(sample) { word.key == key }
}

// Whether the sample has what it takes to change this topic's tally.
pub spec fn could_teach(sample: Str, topic: Topic) -> Bool {
  found = words.split_sample(sample)
  uses = read_uses(sample, found)
  match topic {
    :word(key) | :name_part(key) => any at, word in found {
      word.key == key and at < uses.size and is_running_text(word, uses[at])
    }
    :discounted(key) | :lettered_label(key) => has_word(sample, key)
    :phrase(key) => every part in key.bytes.parts(' ') { has_word(sample, part) }
    :firm_title(_, _) | :opening_name(_) | :after(_, _) | :after_prefix(_, _) => true
  }
}

proof fn fair_sightings_teach(sample: Str, sighting: Sighting, at: Int) {
  require words.split_sample(sample) returns _,
    read_uses(sample, words.split_sample(sample)) returns _
  require is_fair(
    sighting,
    words.split_sample(sample),
    read_uses(sample, words.split_sample(sample)),
    at,
  )
  claim could_teach(sample, sighting.topic)

  if sighting.topic is :phrase(_) {
    phrases.keys_come_apart(words.split_sample(sample)[at..at + sighting.form.size])
  }
}
