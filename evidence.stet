// Decides how much each capital in a sample proves.

part of samples

type Evidence =
  | firm            // The writer chose this spelling for the word itself.
  | weak            // The word's position may be the reason for its capitals.
  | lettered_label  // It's a label such as "(i)", and not the word that it looks like.
  | worthless       // Every letter around it is a capital too.

// How the sample wrote one word. `extends_name` says that it and the word before it are neighbors,
// and that both have capitals. `extends_title` says that it follows a title, and both are in prose.
data Use {
  spelling: Spelling,
  style: Style,
  evidence: Evidence,
  extends_name: Bool,
  extends_title: Bool,
}

fn read_uses(sample: Str, words: [Word]) -> List<Use> {
  claim is_well_weighed(words, result)

  // Each word has the sample's own spelling, and the style of its line.
  claim every at, use in result {
    use.spelling == spelling_of(sample[words[at].start..words[at].end])
  }

  claim every at, use in result {
    if words[at].starts_line {
      use.style == first_line_style(sample, words[at..])
    } else {
      at == 0 or use.style == result[at - 1].style
    }
  }

  var uses = List<Use>(), style = Style.prose
  for at, word in words {
    invariant is_well_weighed(words[..at], uses) and (at == 0 or style == uses[at - 1].style)
    invariant every i, use in uses {
      use.spelling == spelling_of(sample[words[i].start..words[i].end])
    }

    if word.starts_line { style = first_line_style(sample, words[at..]) }
    spelling = spelling_of(sample[word.start..word.end])
    evidence = weigh(word, spelling, style)
    extends_name = word.gap.joins_neighbors()
      and spelling != lowercase
      and could_begin_name(words[at - 1], uses[at - 1])
    extends_title = word.gap is :title
      and has_cased_letter(word.key)
      and word.label is none
      and style is :prose
      and uses[at - 1].style is :prose
    uses.push(Use { spelling, style, evidence, extends_name, extends_title })
  }

  uses
}

// Any word can open a sentence, but most capitals after a quote or a wrapped line belong to a name.
fn could_begin_name(word: Word, use: Use) -> Bool {
  use.spelling != lowercase and use.style is :prose and word.gap is not :opening | :stop(:period)
}

fn first_line_style(sample: Str, words: [Word]) -> Style {
  headings.style_of(sample, first_line(words))
}

fn first_line(words: [Word]) -> [Word] {
  next = words[1..].find_where(word => word.starts_line) else return words
  words[..next + 1]
}

// Lines of verse, lists, clauses and transcripts begin with capitals too.
fn invites_capital(word: Word) -> Bool {
  word.starts_line or word.follows_dotted_number or word.gap is not :space | :title | :pause
}

fn weigh(word: Word, spelling: Spelling, style: Style) -> Evidence {
  match style {
    :all_capitals => :worthless
    _ if word.label is not none and has_cased_letter(word.key) => :lettered_label
    :heading => :weak
    :prose => if invites_capital(word) and spelling != lowercase { :weak } else { :firm }
  }
}
