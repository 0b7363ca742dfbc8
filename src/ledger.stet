// All that's remembered about one report: its sheets, its figures and the links between them.
import json { Json }
import ./book { Book, Source }
import ./catalog { Catalog }
import ./given { Given }
import ./lineage { Origin, Spot, are_only_alike, is_unedited }
import ./linker { Linker, quotable }
import ./mentions
import ./naming { known_names, names_in_use }
import ./numerals { Numeral }
import ./report { Figure, Position, Section, Sentence }
import ./sections { Cutting, Sections, Shift }
import ./slips
import ./units { Quantity }
import ./upgrades
import ./verdict { Link }

part proofs/ledger

pub type Ledger {
  pub readonly book: Book,
  pub readonly sentences: List<Sentence> = [],
  // Deleted sentences whose figures had links, in case they're pasted back.
  deleted: List<Sentence> = [],
  // Those of them whose words have been in the report since.
  repeated: Set<Cutting> = Set(),
  outline: List<Section> = [],
  // The values that sources have lost since the report's figures were last edited.
  former: List<(Source, Quantity)> = [],
  // The sheets' names that the sentences use. "Pier 5" is still a name once its row has gone.
  names: Set<Text> = Set(),
}

pub Ledger is Json { is_saved = true }

pub fn Ledger.new() -> Ledger { Ledger { book: Book.new() } }

// Whether its parts fit together, as those of a damaged REPORT.links may not.
pub fn Ledger.is_sound(self) -> Bool {
  @book.is_sound() and @sentences.all(sentence => not sentence.figures.is_empty())
}

// Moves on to the report and the sheets as they are now.
pub fn Ledger.update(edit self, report_text: Str, take sheets: List<Given>) {
  spec before = old self
  spec new_book = revised(before.book, old sheets, report_text, before.names)
  spec read_report = report.parse(
    report_text,
    known_names(Catalog.new(new_book), before.names, before.sentences, new_book.values()),
  )
  spec parsed = read_report.sentences
  spec judged_by = Linker.new(
    Catalog.new(new_book),
    new_book.values(),
    lost_values(before.quoted(before.book.values()), new_book.values())
      + lost_totals(new_book, Catalog.new(new_book), is_edited(before.sentences, parsed)),
  )
  spec old_report = upgrades.saved_report(before.sentences, before.outline)
  spec shifts = Sections.new(old_report, before.deleted, before.repeated, read_report)

  // The ledger has the report's figures, and the sheets' rows.
  claim differ_only_in_links(@sentences, parsed) and @book.has_all_present(new_book)

  // No figure is given a source that its words rule out, unless it goes on from one that had it.
  claim adds_only_allowed(judged_by, before.sentences, before.deleted, parsed, shifts, @sentences)

  // Each linked figure passes its links on, or is kept with them in case it's pasted back.
  claim loses_no_link(
    judged_by, before.sentences, before.deleted, parsed, shifts, @sentences, @deleted,
  )

  // It does pass them on if the report wasn't edited, or if its sentence can't be mistaken.
  claim follows_plain_cases(judged_by, before.sentences, before.deleted, parsed, @sentences)

  // So while the report reads the same, nothing that happens to the sheets changes a link.
  claim if reads_same(before.sentences, parsed) { has_same_links(@sentences, before.sentences) }

  // A source that has gone isn't forgotten while any figure is linked to it.
  claim every sentence in @sentences + @deleted {
    every figure in sentence.figures {
      every link in figure.links { @book.remembers(new_book, link.source) }
    }
  }

  last_values = @book.values()
  old_values = @quoted(last_values)
  @book.revise(sheets)
  mentions.add_from_report(edit @book, report_text, @names)
  values = @book.values()
  former = lost_values(old_values, values)

  catalog = Catalog.new(@book)
  names = known_names(catalog, @names, @sentences, values)
  later = report.parse(report_text, names)
  has_edits = is_edited(@sentences, later.sentences)
  saved = upgrades.saved_report(@sentences, @outline)
  layout = Sections.new(saved, @deleted, @repeated, later)
  (@sentences, @deleted) = follow(
    Linker.new(catalog, values, copy former + lost_totals(@book, catalog, has_edits)),
    @sentences,
    @deleted,
    later.sentences,
    layout,
    last_values,
  )
  @repeated = sections.repeated(@repeated, @deleted, @sentences)
  @outline = later.outline
  @former = if has_edits { [] } else { former }
  if has_edits { @book.forget_revisions() }
  @names = names_in_use(@sentences, @deleted, names)
  @book.forget_gone(sources_in(@sentences) + sources_in(@deleted) + @former.map(pair => pair.0))
}

fn is_edited(live: [Sentence], later: [Sentence]) -> Bool {
  later.map(sentence => sentence.text) != live.map(sentence => sentence.text)
}

// Returns the totals that the user may have added up since the last edit. Only a new figure needs
// them.
fn lost_totals(book: Book, catalog: Catalog, has_edits: Bool) -> List<(Source, Quantity)> {
  if not has_edits { return [] }
  book.former_totals().filter(((source, _)) => not catalog.is_lapsed_group(source))
}

// Returns the values that the user may have seen since the report's figures were last edited.
fn Ledger.quoted(self, values: Map<Source, Quantity>) -> List<(Source, Quantity)> {
  @former + quotable(Catalog.new(@book), values)
}

fn lost_values(
  seen: [(Source, Quantity)],
  values: Map<Source, Quantity>,
) -> List<(Source, Quantity)> {
  Set.of(seen.filter(((source, value)) => values.get(source) != value)).keys()
}

// Drops the links of the figure that starts here, and finds it new ones. Returns false if there's
// no such figure.
pub fn Ledger.relink(edit self, position: Position) -> Bool {
  spec before = old self
  claim identical(self, Ledger { ..before, book: @book, sentences: @sentences })
  claim @book.has_all_present(before.book)
  claim differ_only_in_links(@sentences, before.sentences)
  claim result == any sentence in before.sentences {
    any figure in sentence.figures { figure.position == position }
  }

  // No other figure's links change, and each new one gives the figure and isn't ruled out.
  claim every sentence_at, sentence in before.sentences {
    judged_by = Linker.new(Catalog.new(@book), @book.values(), [])
    every at, figure in sentence.figures {
      links = links_at(@sentences, sentence_at, at)
      links == figure.links
        or figure.position == position
          and every link in links { judged_by.is_match(link, figure, sentence) }
    }
  }

  for sentence_at in 0..@sentences.size {
    sentence = @sentences[sentence_at]
    at = sentence.figures.find_where(figure => figure.position == position) else continue
    mentions.add_from_sentence(edit @book, sentence)
    (catalog, values) = (Catalog.new(@book), @book.values())
    links = Linker.new(catalog, values, []).link_afresh(sentence.figures[at], sentence)
    @sentences[sentence_at].figures[at].links = links
    return true
  }

  false
}

// Links the figures of `later`. Returns those sentences, and the ones that now count as deleted.
// `last_values` has what the sources read at the last look.
fn follow(
  linker: Linker,
  live: [Sentence],
  deleted: [Sentence],
  later: [Sentence],
  layout: Sections,
  last_values: Map<Source, Quantity>,
) -> (List<Sentence>, List<Sentence>) {
  claim differ_only_in_links(result.0, later)
  claim adds_only_allowed(linker, live, deleted, later, layout, result.0)
  claim loses_no_link(linker, live, deleted, later, layout, result.0, result.1)
  claim follows_plain_cases(linker, live, deleted, later, result.0)
  claim if reads_same(live, later) { has_same_links(result.0, live) }

  earlier = live + deleted
  origins = lineage.trace_origins(earlier, live.size, later, layout)
  var (linked, continued) = link_by_origins(linker, earlier, live.size, later, layout, origins)
  flagged = slips.lost_warnings(live, continued, last_values, linker.values)
  link_slips(linker, live, later, layout, origins, flagged, edit linked)

  // A slip is only a guess, so its flagged figure is still kept in case it's pasted back.
  (linked, left_behind(earlier, continued))
}

// Returns `later` with its links, and the earlier figures that have gone on in it. The sentences of
// `earlier` from `live_count` on had been deleted.
fn link_by_origins(
  linker: Linker,
  earlier: [Sentence],
  live_count: Size,
  later: [Sentence],
  layout: Sections,
  origins: Map<Spot, Origin>,
) -> (List<Sentence>, Set<Spot>) {
  claim differ_only_in_links(result.0, later)
  claim are_settled(linker, earlier, live_count, later, origins, result.0, result.1, later.size, 0)

  var linked = copy later, continued = Set<Spot>()
  for sentence_at, sentence in later {
    invariant differ_only_in_links(linked, later)
    invariant are_settled(
      linker,
      earlier,
      live_count,
      later,
      origins,
      linked,
      continued,
      sentence_at,
      0,
    )

    for at, figure in sentence.figures {
      invariant differ_only_in_links(linked, later)
      invariant are_settled(
        linker, earlier, live_count, later, origins, linked, continued, sentence_at, at,
      )

      origin = origins[Spot { sentence: sentence_at, figure: at }]
      shift: Shift = if origin is :continued(spot) {
        layout.shift(spot.sentence, sentence_at)
      } else {
        :stayed
      }

      (links, replaced) = link_figure(linker, earlier, live_count, origin, figure, sentence, shift)
      if replaced is some(spot) { continued.add(spot) }
      linked[sentence_at].figures[at].links = links
    }
  }

  (linked, continued)
}

// Returns a figure's links, and the earlier figure that it replaces. One that only looks like a
// deleted figure is linked as a copy of it.
fn link_figure(
  linker: Linker,
  earlier: [Sentence],
  live_count: Size,
  origin: Origin,
  figure: Figure,
  sentence: Sentence,
  shift: Shift,
) -> (List<Link>, Spot?) {
  claim is_allowed(linker, earlier, live_count, origin, figure, sentence, result.0)
  claim if origin is :continued(spot) and spot.sentence < live_count { result.1 == spot }
  claim if result.1 is some(spot) {
    origin == :continued(spot) and passes_on(linker, earlier, spot, figure, sentence, result.0)
  }

  :continued(spot) =
    origin else return (links_from(linker, earlier, origin, figure, sentence, shift), none)
  (before, was_deleted) = (earlier[spot.sentence], spot.sentence >= live_count)
  if was_deleted and not is_pasted_back(linker, before, spot.figure, figure, sentence, shift) {
    return (links_from(linker, earlier, :copied(spot), figure, sentence, shift), none)
  }

  links = links_from(linker, earlier, origin, figure, sentence, shift)
  is_replaced = not was_deleted or is_taken_over(before, spot.figure, sentence, links)
  (links, if is_replaced { spot } else { none })
}

// Links the new figures that seem to be the `flagged` ones of `live`, mistyped among other words.
fn link_slips(
  linker: Linker,
  live: [Sentence],
  later: [Sentence],
  layout: Sections,
  origins: Map<Spot, Origin>,
  flagged: [Spot],
  edit linked: List<Sentence>,
) {
  claim differ_only_in_links(linked, old linked)
  claim changes_only_new(linker, later, origins, old linked, linked)

  guesses = slips.guess(linker, layout, flagged, linked, new_and_unlinked(linked, origins))
  for place, spot in guesses {
    sentence = later[place.sentence]
    before = live[spot.sentence].figures[spot.figure]
    links = linker.link_mistyped(sentence.figures[place.figure], sentence, before)
    linked[place.sentence].figures[place.figure].links = links
  }
}

fn new_and_unlinked(linked: [Sentence], origins: Map<Spot, Origin>) -> Set<Spot> {
  claim every place in result { origins.get(place) is some(:new | :copied(_)) }

  Set.of(origins.filter_map((place, origin) => {
    is_unlinked = linked[place.sentence].figures[place.figure].links.is_empty()
    if is_unlinked and origin is not :continued(_) { place } else { none }
  }))
}

fn links_from(
  linker: Linker,
  earlier: [Sentence],
  origin: Origin,
  figure: Figure,
  sentence: Sentence,
  shift: Shift,
) -> List<Link> {
  claim if origin is :continued(spot) {
    figure_at(earlier, spot) is some(before)
      and linker.allows_new(result, before.links, figure, sentence)
  } else {
    linker.allows(result, figure, sentence)
  }

  claim if origin is :continued(spot) { passes_on(linker, earlier, spot, figure, sentence, result) }

  match origin {
    :new => linker.link(figure, sentence)
    :copied(spot) => {
      twin_sentence = earlier[spot.sentence]
      linker.link_copied(figure, sentence, twin_sentence.figures[spot.figure], twin_sentence)
    }
    :continued(spot) => {
      old_sentence = earlier[spot.sentence]
      carry_links(linker, old_sentence.figures[spot.figure], old_sentence, figure, sentence, shift)
    }
  }
}

// Returns the sentences that still have links, once the figures that go on have taken theirs.
fn left_behind(take earlier: List<Sentence>, continued: Set<Spot>) -> List<Sentence> {
  claim every spot: Spot {
    if figure_at(old earlier, spot) is some(figure)
        and figure.links.size > 0
        and not continued.has(spot) {
      is_kept(result, (old earlier)[spot.sentence], spot.figure)
    }
  }

  for taken in continued {
    invariant differ_only_in_links(earlier, old earlier)
    invariant every spot: Spot {
      if figure_at(old earlier, spot) is some(figure) and not continued.has(spot) {
        links_at(earlier, spot.sentence, spot.figure) == figure.links
      }
    }

    earlier[taken.sentence].figures[taken.figure].links.clear()
  }

  earlier.retain(sentence => sentence.figures.any(figure => not figure.links.is_empty()))
  earlier
}

// Whether a figure is the deleted one that it looks like. It isn't if its words rule out a source
// that the old words allowed, or if it's only a copy and its new headings do.
fn is_pasted_back(
  linker: Linker,
  deleted: Sentence,
  at: Size,
  figure: Figure,
  sentence: Sentence,
  shift: Shift,
) -> Bool {
  claim if result {
    deleted.figures.get(at) is some(before)
        and could_be_back(linker, before, deleted, figure, sentence)
      or deleted.text == sentence.text
  }

  if deleted.text == sentence.text and shift is not :copied { return true }
  links = linker.allowed(deleted.figures[at].links, deleted.figures[at], deleted)
  linker.allowed(links, figure, sentence) == links
}

// Whether a deleted figure has no more use. If other words have led to other sources, they were
// about something else, and it may still be pasted back.
fn is_taken_over(deleted: Sentence, at: Size, sentence: Sentence, links: [Link]) -> Bool {
  deleted.text == sentence.text or deleted.figures[at].links == links
}

fn sources_in(sentences: [Sentence]) -> List<Source> {
  claim every sentence in sentences {
    every figure in sentence.figures {
      every link in figure.links { result.has(link.source) }
    }
  }

  sentences.flat_map(
    sentence => sentence.figures.flat_map(figure => figure.links.map(link => link.source))
  )
}

// Returns the links of a figure that goes on from an earlier one.
fn carry_links(
  linker: Linker,
  earlier: Figure,
  old_sentence: Sentence,
  figure: Figure,
  sentence: Sentence,
  shift: Shift,
) -> List<Link> {
  claim linker.allows_new(result, earlier.links, figure, sentence)
  claim carries(linker, earlier, old_sentence, figure, sentence, result)

  if not earlier.numeral.says_same(figure.numeral) {
    return linker.link_retyped(figure, sentence, earlier)
  }

  if earlier.links.is_empty() { return linker.link_late(figure, sentence) }
  if shift is :moved and old_sentence.text == sentence.text { return earlier.links }

  // Two editions may give different terms to the same words.
  is_reworded = if old_sentence.edition == sentence.edition {
    earlier.terms != figure.terms
      or old_sentence.terms != sentence.terms
      or old_sentence.background != sentence.background
  } else {
    old_sentence.text != sentence.text or old_sentence.heading != sentence.heading
  }

  if is_reworded { linker.link_reworded(figure, sentence, earlier.links) } else { earlier.links }
}
