// Decides which of the sheets' names, such as "pier 5", the report is read by. If they changed with
// every label, a sentence that nobody has edited could lose a figure, or seem to be another.
import ./book { Source }
import ./catalog { Catalog }
import ./report { Figure, Sentence }
import ./shorthand
import ./terms
import ./tokens
import ./units { Quantity }
import ./verdict

// Returns the names to read the report by. A new label such as "Rice 1200" mustn't silence a linked
// figure. But a small one with no warning is more likely a name that was typed ahead of its row.
pub fn known_names(
  catalog: Catalog,
  in_use: Set<Text>,
  live: [Sentence],
  values: Map<Source, Quantity>,
) -> Set<Text> {
  var names = catalog.names.union(in_use)
  for sentence in live {
    for figure in sentence.figures {
      swallowing = names_for(figure, sentence).filter(name => names.has(name))
      if swallowing.is_empty() or figure.links.is_empty() { continue }
      found = verdict.judge(figure.numeral.amount, figure.links, values)
      if figure.numeral.is_small() and not found.status.is_outdated { continue }
      for name in swallowing { names.swap_remove(name) }
    }
  }

  names
}

// Returns the names that a figure would make with the word before it, or as part of a container.
fn names_for(figure: Figure, sentence: Sentence) -> Set<Text> {
  words = tokens.split(sentence.text)
  var found = Set<Text>()
  for at, word in words {
    if at == 0 or word.text != figure.spelling.text { continue }
    found.add_all(shorthand.containers_in(words[..at].last_items(2) + words[at..].first_items(2)))
    if not shorthand.is_code(words[at - 1]) {
      found.add_all(terms.of("{words[at - 1].text} {word.text}"))
    }
  }

  found.difference(sentence.terms)
}

// A sentence that's both live and deleted has lost a linked figure, perhaps to a mistyped label
// that made it a name. That name mustn't outlast the label.
pub fn names_in_use(live: [Sentence], deleted: [Sentence], known: Set<Text>) -> Set<Text> {
  deleted_texts = Set.of(deleted.map(sentence => copy sentence.text))
  var used = Set<Text>()
  for sentence in live.filter(sentence => not deleted_texts.has(sentence.text)) + deleted {
    used.add_all(sentence.terms.union(sentence.background).filter(term => known.has(term)))
  }

  used
}
