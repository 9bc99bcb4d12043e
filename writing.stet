// Writes a flattened text with the spellings that were chosen, and reports the doubts about them.

part of capitals

// Writes each word of `flat` as it was chosen.
fn write(flat: Str, found: [Word], chosen: [Choice]) -> Restored {
  proved require every word in found { word.start < word.end }
  claim unicode.folded(result.text) == unicode.folded(flat)

  // Each word has its chosen spelling, and its doubt reaches the caller.
  claim every at, word in found {
    letters = letters_of(flat, word, chosen[at])
    result.shows(
      flat,
      word,
      letters.spelled(chosen[at].spelling),
      reason_to_mark(letters, chosen[at]),
    )
  }

  // So does each rival that would look different.
  claim every at, word in found {
    letters = letters_of(flat, word, chosen[at])
    every rival in chosen[at].rivals {
      if chosen[at].doubt is not none
          and letters.spelled(rival) != letters.spelled(chosen[at].spelling) {
        result.offers(flat, word, letters.spelled(rival))
      }
    }
  }

  // An unknown word is marked even with no such rival, if it has a letter with case.
  claim every at, word in found {
    if chosen.get(at)?.doubt == :unknown_word
        and flat.slice(word.start, word.end) is some(letters)
        and has_cased_letter(letters) {
      result.marks_as_unknown(flat, word)
    }
  }

  var text = "", doubts = List<Doubt>(), done = 0
  spec var starts: [Int] = []
  for at, word in found {
    invariant flat.is_boundary(done) and unicode.folded(text) == unicode.folded(flat[..done])
    invariant every doubt in doubts {
      doubt.start < doubt.end and text.is_boundary(doubt.start) and text.is_boundary(doubt.end)
    }

    invariant starts.size == at and every start in starts { start < text.size }
    invariant every i, start in starts {
      is_written_at(
        text,
        start,
        flat,
        found[i],
        letters_of(flat, found[i], chosen[i]).spelled(chosen[i].spelling),
      )
    }

    invariant every i, start in starts {
      its_letters = letters_of(flat, found[i], chosen[i])
      is_doubted_at(
        doubts,
        start,
        start + its_letters.spelled(chosen[i].spelling).size,
        reason_to_mark(its_letters, chosen[i]),
      )
    }

    invariant every i, start in starts {
      if chosen.get(i)?.doubt == :unknown_word
          and flat.slice(found[i].start, found[i].end) is some(its_letters)
          and has_cased_letter(its_letters) {
        any doubt in doubts { doubt.start == start and doubt.reason is :unknown_word }
      }
    }

    invariant every i, start in starts {
      its_letters = letters_of(flat, found[i], chosen[i])
      every rival in chosen[i].rivals {
        if chosen[i].doubt is not none
            and its_letters.spelled(rival) != its_letters.spelled(chosen[i].spelling) {
          any doubt in doubts {
            doubt.start == start and doubt.alternatives.has(its_letters.spelled(rival))
          }
        }
      }
    }

    gap = flat[done..word.start]
    letters = letters_of(flat, word, chosen[at])
    written = letters.spelled(chosen[at].spelling)
    proof folding.folds_piecewise(text, gap)
    proof folding.folds_piecewise(flat[..done], gap)
    text.add(gap)
    if doubt_about(letters, chosen[at], text.size) is some(doubt) { doubts.push(doubt) }
    proof folding.folds_piecewise(flat[..word.start], letters.stem)
    proof folding.folds_piecewise(flat[..word.end], letters.ending)
    proof folding.folds_piecewise(text, written)
    spec starts = starts + [text.size]
    text.add(written)
    done = word.end + letters.ending.size
  }

  proof folding.folds_piecewise(flat[..done], flat[done..])
  text.add(flat[done..])
  Restored { text, doubts }
}

// The part of the text that a choice spells, and that its doubt is about.
data Letters { stem: Str, ending: Str }

// An ending that's small in every spelling is left out, and comes back as it is in `flat`.
fn letters_of(flat: Str, word: Word, choice: Choice) -> Letters {
  claim result.stem == flat[word.start..word.end]
  claim if choice.spelling.ending != lowercase
      or (any rival in choice.rivals { rival.ending != lowercase }) {
    result.ending == flat[word.end..word.full_end]
  }

  has_capital =
    choice.spelling.ending != lowercase or choice.rivals.any(rival => rival.ending != lowercase)
  Letters {
    stem: flat[word.start..word.end],
    ending: if has_capital { word.ending_text(flat) } else { "" },
  }
}

fn Letters.spelled(self, spelling: FullSpelling) -> Text {
  claim unicode.folded(result) == unicode.folded(@stem) + unicode.folded(@ending)
  claim @stem.is_empty() or not result.is_empty()

  if @ending.is_empty() { return spell(@stem, spelling.stem) }
  proof folding.folds_piecewise(spell(@stem, spelling.stem), spell(@ending, spelling.ending))
  spell(@stem, spelling.stem) + spell(@ending, spelling.ending)
}

// A doubt is dropped if every rival would look the same, as at the start of a sentence.
fn doubt_about(letters: Letters, choice: Choice, start: Size) -> Doubt? {
  claim result?.reason == reason_to_mark(letters, choice)
  claim if choice.doubt == :unknown_word and has_cased_letter(letters.stem) {
    result?.reason == :unknown_word
  }

  claim if result is some(doubt) {
    doubt.start == start and doubt.end == start + letters.spelled(choice.spelling).size
  }

  claim every rival in choice.rivals {
    if choice.doubt is not none and letters.spelled(rival) != letters.spelled(choice.spelling) {
      result is some(doubt) and doubt.alternatives.has(letters.spelled(rival))
    }
  }

  reason = try choice.doubt
  written = letters.spelled(choice.spelling)
  var alternatives = List<Text>()
  for rival in choice.rivals {
    alternative = letters.spelled(rival)
    if alternative != written { alternatives.push_unique(alternative) }
  }

  // An unknown word could have any capitals, if it has letters that take them.
  if alternatives.is_empty() and not (reason is :unknown_word and has_cased_letter(letters.stem)) {
    return none
  }

  Doubt { start, end: start + written.size, reason, alternatives }
}

// What the caller should be told about a word.
spec fn reason_to_mark(letters: Letters, choice: Choice) -> Reason? {
  if choice.doubt == :unknown_word and has_cased_letter(letters.stem) { return :unknown_word }
  written = letters.spelled(choice.spelling)
  if (any rival in choice.rivals { letters.spelled(rival) != written }) {
    choice.doubt
  } else {
    none
  }
}

internal spec fn Restored.marks_as_unknown(self, flat: [u8], word: Word) -> Bool {
  any doubt in @doubts {
    doubt.reason is :unknown_word
      and doubt.start <= @text.size
      and word.start <= flat.size
      and unicode.folded(@text.bytes[..doubt.start]) == unicode.folded(flat[..word.start])
  }
}

// Whether the doubt about `word` of the text `flat` has this alternative.
spec fn Restored.offers(self, flat: [u8], word: Word, alternative: [u8]) -> Bool {
  any doubt in @doubts {
    (any offered in doubt.alternatives { offered == alternative })
      and doubt.start <= @text.size
      and word.start <= flat.size
      and unicode.folded(@text.bytes[..doubt.start]) == unicode.folded(flat[..word.start])
  }
}

// Whether `word` of the text `flat` comes back in its place as `written`, with a doubt for just
// this reason. Its place is found by the text before it, since a capital can change a word's size.
spec fn Restored.shows(self, flat: [u8], word: Word, written: [u8], reason: Reason?) -> Bool {
  any start in 0..=@text.size {
    is_written_at(@text.bytes, start, flat, word, written)
      and is_doubted_at(@doubts, start, start + written.size, reason)
  }
}

spec fn is_written_at(text: [u8], start: Int, flat: [u8], word: Word, written: [u8]) -> Bool {
  0 <= start
    and start + written.size <= text.size
    and word.start <= flat.size
    and unicode.folded(text[..start]) == unicode.folded(flat[..word.start])
    and text[start..start + written.size] == written
}

spec fn is_doubted_at(doubts: [Doubt], start: Int, end: Int, reason: Reason?) -> Bool {
  (reason is none or any doubt in doubts { doubt.start == start }) and every doubt in doubts {
    if doubt.start == start { doubt.end == end and doubt.reason == reason }
  }
}
