// The limits that README.md gives.

import ./helpers { recovers, taught }

test "the limits in README.md" {
  expect recovers(taught(["1) We go.\n2) We go, we do."]), "12 we go, [1] we go")
  after_label = "1) {each("\"", "(", "- ")}we go"
  expect taught(["1) We go.\n2) We go, we do."]).restore(after_label).marked() == after_label
  expect recovers(taught(["00:00:15.500 We go.\n".repeat(9), "So, we do."]), "So, We go")
  expect recovers(taught(["(A) We go.\n(B) We go, we do."]), "(a) We go")
  expect recovers(taught(["It is on Oak Dr. west of town."]), "Ask Dr. west")

  heading = "The New Model at Acme Inc."
  expect recovers(taught(["{heading}\n".repeat(9), "So, new."]), "So, the New Model")
  set_apart = each("# {heading}\n", "{heading}\n---\n")
  expect recovers(taught([set_apart.repeat(9), "So, new."]), "So, the new model")
  expect recovers(
    taught(["The New Model of van Dyke\n".repeat(9), "So, new."]),
    "So, the New Model",
  )
}
