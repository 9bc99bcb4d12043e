// Learns 200,000 samples that each have another word after a label, and then restores as many
// records one at a time.

import ../capitals { Restorer }

const size = 200_000

fn main() -> u8 {
  var restorer = Restorer.new()
  for n in 0..size { restorer.learn("1) Word{n} pays.") }

  // Only these make the capitals count, and so outweigh the small letters.
  for n in 0..size { restorer.learn("So word{n} pays.") }
  restorer.learn("1) so we pay.\n".repeat(size / 4))

  for n in 0..size {
    if restorer.restore("1) WORD{n} PAYS.").marked() != "1) Word{n} pays." {
      Log.line("a record didn't come back as it was written")
      return 1
    }
  }

  0
}
