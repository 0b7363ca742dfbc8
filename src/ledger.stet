// All that's remembered about one report: its sheets, its figures and the links between them.
import json { Json }
import ./book { Book, Source }
import ./catalog { Catalog }
import ./lineage
import ./linker { Linker, quotable }
import ./report { Figure, Position, Sentence }
import ./sheet { Sheet }
import ./units { Quantity }
import ./verdict { Link }

pub type Ledger {
  pub readonly book: Book,
  pub readonly sentences: List<Sentence> = [],
  // Deleted sentences whose figures had links, in case they're pasted back.
  deleted: List<Sentence> = [],
  // The values that sources have lost since the report's figures were last edited.
  former: List<(Source, Quantity)> = [],
  // The sheets' names that the sentences use. "Pier 5" is still a name once its row has gone.
  names: Set<Text> = Set(),
}

pub Ledger is Json { is_saved = true }

pub fn Ledger.new() -> Ledger { Ledger { book: Book.new() } }

// Moves on to the report and the sheets as they are now.
pub fn Ledger.update(edit self, report_text: Str, take sheets: List<Sheet>) {
  old_values = quotable(Catalog.new(@book), @book.values())
  @book.revise(sheets)
  values = @book.values()
  lost = (@former + old_values).filter(((source, value)) => values.get(source) != value)
  former = Set.of(lost).keys()

  catalog = Catalog.new(@book)
  names = catalog.names.union(@names)
  later = report.parse(report_text, names)
  is_edited = later.map(sentence => sentence.text) != @sentences.map(sentence => sentence.text)
  (@sentences, @deleted) = follow(Linker.new(catalog, values, former), @sentences, @deleted, later)
  @former = if is_edited { [] } else { former }
  @names = names_in(@sentences, names).union(names_in(@deleted, names))
  @book.forget_gone(sources_in(@sentences) + sources_in(@deleted) + @former.map(pair => pair.0))
}

// Drops the links of the figure that starts here, and finds it new ones. Returns false if there's
// no such figure.
pub fn Ledger.relink(edit self, position: Position) -> Bool {
  (catalog, values) = (Catalog.new(@book), @book.values())
  for edit sentence in @sentences {
    at = sentence.figures.find_where(figure => figure.position == position) else continue
    links = Linker.new(catalog, values, []).link_afresh(sentence.figures[at], sentence)
    sentence.figures[at].links = links
    return true
  }

  false
}

// Links the figures of `later`. Returns those sentences, and the ones that now count as deleted.
fn follow(
  linker: Linker,
  live: [Sentence],
  deleted: [Sentence],
  take later: List<Sentence>,
) -> (List<Sentence>, List<Sentence>) {
  var earlier = live + deleted
  var origins = lineage.trace_origins(earlier, live.size, later).values()
  var next = 0
  for edit sentence in later {
    for at in 0..sentence.figures.size {
      figure = sentence.figures[at]
      if origins[next] is :continued(spot)
          and spot.sentence >= live.size
          and not is_pasted_back(linker, earlier[spot.sentence], spot.figure, figure, sentence) {
        origins[next] = :copied(spot)
      }

      links = match origins[next] {
        :new => linker.link(figure, sentence)
        :copied(spot) => {
          twin_sentence = earlier[spot.sentence]
          linker.link_copied(figure, sentence, twin_sentence.figures[spot.figure], twin_sentence)
        }
        :continued(spot) => {
          old_sentence = earlier[spot.sentence]
          carry_links(linker, old_sentence.figures[spot.figure], old_sentence, figure, sentence)
        }
      }

      sentence.figures[at].links = links
      next += 1
    }
  }

  for origin in origins {
    if origin is :continued(spot) { earlier[spot.sentence].figures[spot.figure].links.clear() }
  }

  earlier.retain(sentence => sentence.figures.any(figure => not figure.links.is_empty()))
  (later, earlier)
}

// Whether a figure is the deleted one that it looks like. It isn't if its words rule out a source
// that the old words allowed.
fn is_pasted_back(
  linker: Linker,
  deleted: Sentence,
  at: Size,
  figure: Figure,
  sentence: Sentence,
) -> Bool {
  if deleted.text == sentence.text { return true }
  links = linker.allowed(deleted.figures[at].links, deleted.figures[at], deleted)
  linker.allowed(links, figure, sentence) == links
}

fn sources_in(sentences: [Sentence]) -> List<Source> {
  sentences.flat_map(
    sentence => sentence.figures.flat_map(figure => figure.links.map(link => link.source))
  )
}

fn names_in(sentences: [Sentence], known: Set<Text>) -> Set<Text> {
  var used = Set<Text>()
  for sentence in sentences {
    used.add_all(sentence.terms.union(sentence.background).filter(term => known.has(term)))
  }

  used
}

// Returns the links of a figure that goes on from an earlier one.
fn carry_links(
  linker: Linker,
  earlier: Figure,
  old_sentence: Sentence,
  figure: Figure,
  sentence: Sentence,
) -> List<Link> {
  if not earlier.numeral.says_same(figure.numeral) {
    return linker.link_retyped(figure, sentence, earlier)
  }

  // Two editions may give different terms to the same words.
  is_reworded = if old_sentence.edition == sentence.edition {
    earlier.terms != figure.terms
      or old_sentence.terms != sentence.terms
      or old_sentence.background != sentence.background
  } else {
    old_sentence.text != sentence.text or old_sentence.heading != sentence.heading
  }

  if is_reworded {
    linker.link_reworded(figure, sentence, earlier.links)
  } else if earlier.links.is_empty() {
    linker.link_late(figure, sentence)
  } else {
    earlier.links
  }
}
