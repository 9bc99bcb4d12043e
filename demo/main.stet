// Learns from a short sample, restores a note that arrived in capitals, and lists what to check.

import ../capitals { Restorer }

const sample: [u8] = embed "sample.txt"

const note = """
  ALICE'S NEW IPHONE IS AT THE BANK OF AMERICA IN NEW YORK.
  I MAY SEE DR. OKAFOR IN MAY, IN BROOKLYN OR HOBOKEN.
  """

fn main() {
  var restorer = Restorer.new()
  restorer.learn(sample.utf8() else panic("sample.txt isn't UTF-8"))

  restored = restorer.restore(note)
  Console.print(restored.marked())
  for doubt in restored.doubts {
    word = restored.text[doubt.start..doubt.end]
    Console.print("- {word}: {doubt.reason.name}, could be {doubt.alternatives.join(" or ")}")
  }
}
