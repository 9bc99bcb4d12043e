// The helpers that the tests of the public interface share.

import unicode
import ../capitals { Lines, Restorer }

// Each sample is learned as its own document, and `entries` is a glossary.
pub fn taught(samples: [Text], entries: Str = "") -> Restorer {
  var restorer = Restorer.new()
  for sample in samples { restorer.learn(sample) }
  restorer.add_glossary(entries)
  restorer
}

// Whether `wanted` comes back from both its lowercase and its uppercase copy.
pub fn recovers(restorer: Restorer, wanted: Str) -> Bool {
  restorer.restore(unicode.lower(wanted)).text == wanted
    and restorer.restore(unicode.upper(wanted)).text == wanted
}

// The restored text, with each doubt's reason and alternatives in brackets after its word.
pub fn annotated(restorer: Restorer, text: Str, lines: Lines = :wrapped) -> Text {
  restored = restorer.restore(text, lines)
  var noted = restored.text
  for doubt in reverse restored.doubts {
    note = "{doubt.reason.name} {doubt.alternatives.join(" ")}"
    noted.insert(doubt.end, "[{note.trim_end()}]")
  }

  noted
}

// Every character that has this Unicode property or category.
pub fn chars_with(property: Str) -> List<Char> {
  ranges = unicode.property_ranges(property) else panic("no such property")
  var chars = List<Char>()
  for range in ranges.chunks(2) {
    for code in range[0]..=range[1] { chars.push(Char.of(u32(code)) else panic("a surrogate")) }
  }

  chars
}
