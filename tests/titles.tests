// How a title such as "Dr." and the word after it are learned and spelled.

import ../capitals { Restorer }
import ./documents { Casing, Title, cased }
import ./helpers { annotated, recovers, taught }

test "a name follows a title" {
  expect recovers(taught(["We asked Dr. Okafor."]), "Ask Okafor, or Dr. Brown.")
}

test "a title after a record's number is still a title" {
  sample = each("We met Ms. van Dyke.", "On May 5 Ms. van Dyke came.")
  expect recovers(taught([sample]), "1042 Ms. van Dyke")
}

test "a word that no phrase ties to its title gets a capital" {
  expect recovers(taught(["We know brown is dull, said Dr. Ray."]), "Dr. Brown is dull")
  expect recovers(taught(["We met Dr. van Dyke today."]), "Mr. Van Dyke")
}

test "a conjunction gets no capital from a title" {
  restorer = taught(["We saw Mrs. Lee, and Dr. Ray or Mr. Fox."])
  expect recovers(restorer, "Dr. and Mrs. Lee, Mr. or Mrs. Fox")
  expect recovers(Restorer.new(), each("Mr. and", "Ms.\nor", "Dr. Anders", "Dr. Orr"))
}

test "a conjunction after a title still gets a capital from an opening or a phrase" {
  expect recovers(Restorer.new(), "Mr.\n\nAnd")
  expect Restorer.new().restore("MR.\nOR", lines: :separate).text == "Mr.\nOr"
  expect recovers(taught(["We met Dr. Or, or so."]), "Dr. Or, or so")
}

test "a known phrase keeps the word after its title in lowercase" {
  expect recovers(taught(["We met Mr. and Mrs. Smith and the dog."]), "We met Mr. and Mrs. Smith")
  expect recovers(taught(["We met Dr. van Dyke today."]), "We met Dr. van Dyke today.")
}

test "phrases with a title rank as others do" {
  restorer = taught(["We met Dr. van Dyke today.", "We met Dr. Van Horn today. ".repeat(3)])
  expect recovers(restorer, "Today, Dr. van Dyke, Dr. Van Horn")
}

test "phrases with a title tie and raise doubts as others do" {
  tie = "So, Dr. van Dyke, Dr. Van Dyke"
  expect annotated(taught(["{tie}."]), "dr. van dyke") == "Dr. van[mixed_usage Van] Dyke"
  expect annotated(taught(["{tie}, Dr. Van Dyke."]), "dr. van dyke")
    == "Dr. Van[mixed_usage van] Dyke"
  expect annotated(taught(["So, Long, Long, Dr. long."]), "dr. long")
    == "Dr. long[rare_phrase Long]"
  expect annotated(taught(["So, Dr. van Dyke."]), "dr. van dyke") == "Dr. van Dyke"
  expect annotated(taught(["So, Mr. Fox, Dr. van Dyke."]), "mr. van dyke") == "Mr. Van Dyke"
}

test "a phrase with a title spans a wrapped line, but no separate line or paragraph" {
  restorer = taught(["We met Dr. van Dyke today."])
  expect recovers(restorer, "We met Dr.\nvan Dyke")
  expect recovers(restorer, "We met Dr.\n\nVan Dyke")
  expect restorer.restore("WE MET DR.\nVAN DYKE", lines: :separate).text == "We met Dr.\nVan Dyke"
}

test "a lowercase word counts after a title that opened a sentence or a line" {
  before = each("", "It rained. ", "It rained\n", "It rained\n- ", "She said, \"", "So (")
  restorer = taught(["{before}Dr. de Vries came today."])
  expect recovers(restorer, "Dr. de Vries came today.")
  expect recovers(restorer, "We met Dr. de Vries.")
}

test "a lowercase word after an opening title counts along with its phrase's other sightings" {
  opening = each("Dr. de Vries came. ", "So,\nDr. de Vries came. ")
  others = "So, Dr. de Vries, Dr. De Vries, Dr. De Vries, Dr. De Vries."
  expect recovers(taught([opening, others]), "Dr. De Vries")
  expect recovers(taught([opening.repeat(2), others]), "Dr. de Vries")
  expect recovers(taught(["We met\nDr. de Vries.", "We met Dr. De Vries."]), "We met Dr. de Vries")
}

test "after an opening title, a capital counts as much as a small letter" {
  (times, doubt) = each((9, ""), (3, "[mixed_usage de]"))
  restorer = taught(["Dr. De Vries came.\n".repeat(times) + "Dr. de Vries came.\n".repeat(2)])
  expect recovers(restorer, "Dr. De Vries left.")
  expect annotated(restorer, "DR. DE VRIES LEFT.") == "Dr. De{doubt} Vries left[unknown_word Left]."
}

test "a lowercase word counts after a title that follows another capital" {
  sample = each("We met Prof. Dr. van Dyke.", "On Monday Dr. van Dyke came.")
  expect recovers(taught([sample]), "Ask Dr. van Dyke.")
}

test "a second title can be the lowercase word" {
  restorer = taught(["Prof. dr. de Vries came.", "So, Dr, Dr, Dr."])
  expect recovers(restorer, "Prof. dr. Smit, Prof. dr. de Vries")
}

test "the commoner spelling after a title wins, wherever the title stands" {
  before = each("", "So. ", "So\n", "So: ", "So (", "So, ", "So, Prof. ")
  title = before + each("Dr. ", "dr. ", "MRS. ", "Ms.\n")
  (common, rare) = each(("De", "de"), ("de", "De"), ("DE", "de"), ("De", "DE"))
  (times, mark) = each((8, ""), (7, "?"))
  restorer = taught([
    "{title}{common} Vries ran.\n\n".repeat(times),
    "{title}{rare} Vries ran.\n\n".repeat(2),
  ])
  for next in ["Vries", "ran"] {
    expect restorer.restore("{title}de {next}").marked("", "?").contains("{common}{mark} {next}")
  }
}

test "a title in a heading or on a line of capitals teaches no phrase" {
  sample =
    each("# Dr. de Vries came.", "Dr. de Vries\n====", "DR.\nde Vries came.", "Dr.\nde Vries\n====")
  expect taught([sample]).restore("DR. DE").text == "Dr. De"
  expect taught(["Dr. of Laws"]).restore("DR. OF").text == "Dr. Of"
}

test "an opening title never outvotes running text" {
  openings = "Prof. de Vries came. ".repeat(100)
  expect recovers(taught([openings, "We met prof. Smit."]), "Ask prof. de Vries.")
  expect recovers(taught([openings, "We met prof. de Vries."]), "So prof. de Vries came.")
  expect recovers(taught([openings, "So, Prof, Prof, prof. de Vries."]), "Ask prof. de Vries.")
}

test "an opening title never outvotes running text that leaves out its period" {
  openings = "Prof. de Vries came. ".repeat(100)
  expect recovers(taught([openings, "We met prof. Smit."]), "Ask prof de Vries.")
  expect recovers(taught([openings, "So, Prof, Prof, prof de Vries."]), "Ask prof. de Vries.")
}

test "an opening title teaches the next word, and never outvotes running text" {
  title = each(Title.all).name
  usual = cased(title, each(Casing.all))
  name = "{cased("of", each(Casing.all))} York"
  opening = "so{each(". ", "\n", ": ")}{cased(title, each(:title, :upper))}. {name} ran. "
  restorer = taught([opening.repeat(9), "so, {usual}{each("", ". {name}")}, so."])
  expect restorer.restore("so {title}. of york ran.").text == "So {usual}. {name} ran."
}
