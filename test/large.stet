// Learns and restores a document of nearly a million words, as paragraphs, as a single line, as a
// list and as a transcript.

import unicode
import ../capitals { Restorer }

fn main() -> u8 {
  for separator in ["\n\n", " ", "\n(iv) ", "\n1:02:03 "] {
    var document = ""
    for n in 0..50_000 {
      document.add("We took a new car{n} to New York with Ann{n}.{separator}")
      document.add("Dr. de Vries{n} met Mr. and Mrs. Lee.{separator}")
    }

    // A capital after a label only counts if the word is seen small too.
    document.add("So we met.")
    var restorer = Restorer.new()
    restorer.learn(document)
    restored = restorer.restore(unicode.upper(document))
    if restored.text != document or not restored.doubts.is_empty() {
      Log.line("the document didn't come back as it was written")
      return 1
    }
  }

  0
}
