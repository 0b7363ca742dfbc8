// Finds the groups that a report mentions. A sheet has too many for all of them to be added up.
import ./book { Book }
import ./glossary { Glossary }
import ./groups
import ./report { Sentence }
import ./sheet { Label }
import ./terms

// Adds the groups that a report mentions to the book. `names` has those that it was last read by.
pub fn add_from_report(edit book: Book, report_text: Str, names: Set<Text>) {
  add(edit book, label_names => report.parse(report_text, label_names.union(names)).sentences)
}

pub fn add_from_sentence(edit book: Book, sentence: Sentence) { add(edit book, _ => [sentence]) }

// The sentences are read by the labels' names, such as "pier 4", and only if a sheet has groups.
fn add(edit book: Book, read_sentences: fn(Set<Text>) -> List<Sentence>) {
  var finders = Map<Size, Finder>(), names = Set<Text>()
  for at, tally in book.sheets {
    if not groups.has_any(tally) { continue }
    finder = Finder.new(Glossary.new(tally))
    for entry in finder.glossary.entries {
      names.add_all(entry.phrase.terms.filter(term => terms.is_name(term)))
    }

    finders[at] = finder
  }

  if finders.is_empty() { return }
  sentences = read_sentences(names)
  var found = List<(Size, List<List<Label>>)>()
  for at, edit finder in finders { found.push((at, finder.groups_in(sentences))) }
  for (at, wanted) in found { book.add_groups(at, wanted) }
}

type Finder {
  glossary: Glossary,
  // Words that mention a label have one of the terms that it's under here.
  by_term: Map<Text, List<Size>>,
  // The rows that have all of some labels. Many sentences ask the same.
  rows: Map<List<Size>, List<Size>> = Map(),
}

fn Finder.new(take glossary: Glossary) -> Finder {
  var users = Map<Text, Int>(), by_term = Map<Text, List<Size>>()
  for entry in glossary.entries {
    for term in entry.phrase.telling { users.increment(term) }
  }

  for label, entry in glossary.entries {
    rarest = entry.phrase.telling.min_by(term => users[term]) else continue
    for term in entry.phrase.telling {
      if term == rarest or terms.is_date(term) or entry.phrase.unshared.has(term) {
        by_term.get_or_insert(term, []).push(label)
      }
    }
  }

  Finder { glossary, by_term }
}

// Returns the labels that a sentence mentions, the rarest first.
fn Finder.labels_in(self, sentence: Sentence) -> List<Size> {
  var found = Set<Size>()
  for term in sentence.terms.union(sentence.titles).union(sentence.previous) {
    found.extend(@by_term.get(term) else continue)
  }

  found.keys()
    .filter(label => @glossary.entries[label].phrase.is_mentioned(sentence))
    .sorted_by(label => (@glossary.entries[label].rows.size, label))
}

fn Finder.groups_in(edit self, sentences: [Sentence]) -> List<List<Label>> {
  var found = Set<List<Size>>()
  for mentioned in Set.of(sentences.map(sentence => @labels_in(sentence))) {
    for at, label in mentioned {
      _ = @rows.get_or_insert_by([label], () => @glossary.entries[label].rows)
      @combine([label], mentioned[..at], mentioned[at + 1..], edit found)
    }
  }

  found.filter_map(own => {
    if not @glossary.is_grouped_by(own) { return none }
    columns = own.map(label => @glossary.entries[label].column).sorted()
    @glossary.tally.labels_at(@rows[own][0], columns)
  })
}

// Finds each way to add some of the `rest` to the labels `taken`. None leaves out a label that all
// of its rows have, since it would lose to the group with that label too, or to its only row's
// cell.
fn Finder.combine(
  edit self,
  taken: List<Size>,
  left_out: [Size],
  rest: [Size],
  edit found: Set<List<Size>>,
) {
  rows = @rows[taken][..]
  if rows.is_empty() or left_out.any(label => rows.all(row => @glossary.has(row, label))) { return }
  next = rest.first() else {
    found.add(taken)
    return
  }

  with_next = copy taken + [next]
  if not @rows.has(with_next) {
    narrowed = rows.filter(row => @glossary.has(row, next))
    @rows[with_next] = narrowed
  }

  @combine(with_next, left_out, rest[1..], edit found)
  @combine(taken, copy left_out + [next], rest[1..], edit found)
}
