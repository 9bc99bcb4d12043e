// Restores 200,000 records with addresses, and single addresses of 400,000 words.

import unicode
import ../capitals { Restorer }

const size = 200_000

fn main() -> u8 {
  records = List.filled_by(size, n => "ann-{n}@acme.com,Ann,https://acme.com/june?to={n},June")
  texts = [
    records.join("\n"),
    "https://acme.com{"/ann/june".repeat(size)} Ann",
    "{"ann-june+".repeat(size)}ann@acme.com Ann",
    "{"ann@acme-june+".repeat(size)}acme.com Ann",
    // With no period, this one is no address.
    "Ann{"-ann@acme+June".repeat(size)}",
  ]

  var restorer = Restorer.new()
  restorer.learn("So, Ann, June, so.")
  for wanted in texts {
    if restorer.restore(unicode.upper(wanted), lines: :separate).text != wanted {
      Log.line("the text didn't come back as it was written")
      return 1
    }
  }

  0
}
