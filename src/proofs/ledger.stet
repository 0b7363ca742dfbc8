// What the ledger's claims mean, and why following the figures keeps them.
part of ledger

fn revised(earlier: Book, take sheets: List<Given>, report_text: Str, names: Set<Text>) -> Book {
  var later = copy earlier
  later.revise(sheets)
  mentions.add_from_report(edit later, report_text, names)
  later
}

fn origins_of(
  live: [Sentence],
  deleted: [Sentence],
  later: [Sentence],
  layout: Sections,
) -> Map<Spot, Origin> {
  lineage.trace_origins(live + deleted, live.size, later, layout)
}

spec fn figure_at(sentences: [Sentence], spot: Spot) -> Figure? {
  if sentences.get(spot.sentence) is some(sentence) {
    sentence.figures.get(spot.figure)
  } else {
    none
  }
}

spec fn links_at(sentences: [Sentence], sentence_at: Int, at: Int) -> [Link] {
  if sentences.get(sentence_at) is some(sentence) and sentence.figures.get(at) is some(figure) {
    figure.links
  } else {
    []
  }
}

spec fn is_same_but_for_links(first: Sentence, second: Sentence) -> Bool {
  identical(Sentence { ..first, figures: [] }, Sentence { ..second, figures: [] })
    and first.figures.size == second.figures.size
    and every at, figure in first.figures {
      identical(Figure { ..figure, links: [] }, Figure { ..second.figures[at], links: [] })
    }
}

spec fn differ_only_in_links(first: [Sentence], second: [Sentence]) -> Bool {
  first.size == second.size
    and every at, sentence in first { is_same_but_for_links(sentence, second[at]) }
}

// Whether a figure's words allow its links. It may also have those of the one that it goes on from,
// if that was there at the last save, or has been pasted back.
spec fn is_allowed(
  linker: Linker,
  earlier: [Sentence],
  live_count: Int,
  origin: Origin,
  figure: Figure,
  sentence: Sentence,
  links: [Link],
) -> Bool {
  opaque
  linker.allows(links, figure, sentence)
    or origin is :continued(spot)
      and figure_at(earlier, spot) is some(before)
      and linker.allows_new(links, before.links, figure, sentence)
      and (spot.sentence < live_count
        or could_be_back(linker, before, earlier[spot.sentence], figure, sentence))
}

// Whether a deleted sentence is back word for word, or in words that allow all that the old ones
// did.
spec fn could_be_back(
  linker: Linker,
  deleted: Figure,
  old_sentence: Sentence,
  figure: Figure,
  sentence: Sentence,
) -> Bool {
  old_sentence.text == sentence.text or every link in deleted.links {
    if linker.permits(link, deleted, old_sentence) { linker.permits(link, figure, sentence) }
  }
}

spec fn adds_only_allowed(
  linker: Linker,
  live: [Sentence],
  deleted: [Sentence],
  later: [Sentence],
  layout: Sections,
  linked: [Sentence],
) -> Bool {
  opaque
  origins = origins_of(live, deleted, later, layout)
  every place: Spot {
    if figure_at(later, place) is some(figure) {
      origins.get(place) is some(origin)
        and is_allowed(
          linker,
          live + deleted,
          live.size,
          origin,
          figure,
          later[place.sentence],
          links_at(linked, place.sentence, place.figure),
        )
    }
  }
}

spec fn has_same_words(
  earlier: Figure,
  old_sentence: Sentence,
  figure: Figure,
  sentence: Sentence,
) -> Bool {
  old_sentence.text == sentence.text
    and old_sentence.heading == sentence.heading
    and (old_sentence.edition != sentence.edition
      or earlier.terms == figure.terms
        and old_sentence.terms == sentence.terms
        and old_sentence.background == sentence.background)
}

spec fn has_same_number(first: Numeral, second: Numeral) -> Bool {
  first.amount == second.amount
    and first.scale == second.scale
    and first.unit == second.unit
    and first.hedge == second.hedge
}

// Whether `links` are what a figure that goes on from `earlier` is owed.
spec fn carries(
  linker: Linker,
  earlier: Figure,
  old_sentence: Sentence,
  figure: Figure,
  sentence: Sentence,
  links: [Link],
) -> Bool {
  if earlier.links.size == 0 { return true }
  if not has_same_number(earlier.numeral, figure.numeral) {
    return linker.outlast_retyping(earlier, links, figure, sentence)
  }

  if has_same_words(earlier, old_sentence, figure, sentence) { return links == earlier.links }
  linker.outlast_rewording(earlier.links, links, figure, sentence)
}

spec fn passes_on(
  linker: Linker,
  earlier: [Sentence],
  spot: Spot,
  figure: Figure,
  sentence: Sentence,
  links: [Link],
) -> Bool {
  opaque
  figure_at(earlier, spot) is some(before)
    and carries(linker, before, earlier[spot.sentence], figure, sentence, links)
}

// Whether the figure at `place` has been given the links of the earlier one at `spot`.
spec fn inherits(
  linker: Linker,
  earlier: [Sentence],
  spot: Spot,
  later: [Sentence],
  place: Spot,
  linked: [Sentence],
) -> Bool {
  figure_at(later, place) is some(figure)
    and passes_on(
      linker,
      earlier,
      spot,
      figure,
      later[place.sentence],
      links_at(linked, place.sentence, place.figure),
    )
}

spec fn is_kept(deleted: [Sentence], sentence: Sentence, at: Int) -> Bool {
  any kept in deleted {
    is_same_but_for_links(kept, sentence)
      and 0 <= at < kept.figures.size
      and kept.figures[at].links == sentence.figures[at].links
  }
}

spec fn loses_no_link(
  linker: Linker,
  live: [Sentence],
  deleted: [Sentence],
  later: [Sentence],
  layout: Sections,
  linked: [Sentence],
  kept: [Sentence],
) -> Bool {
  opaque
  earlier = live + deleted
  origins = origins_of(live, deleted, later, layout)
  every spot: Spot {
    if figure_at(earlier, spot) is some(figure) and figure.links.size > 0 {
      is_kept(kept, earlier[spot.sentence], spot.figure) or any place: Spot {
        origins.get(place) == :continued(spot)
          and inherits(linker, earlier, spot, later, place, linked)
      }
    }
  }
}

spec fn follows_plain_cases(
  linker: Linker,
  live: [Sentence],
  deleted: [Sentence],
  later: [Sentence],
  linked: [Sentence],
) -> Bool {
  opaque
  every spot: Spot {
    every place: Spot {
      is_plain = is_unedited(live, later) and spot.sentence == place.sentence
        or are_only_alike(live + deleted, spot.sentence, later, place.sentence)
      if is_plain
          and spot.figure == place.figure
          and figure_at(live, spot) is not none
          and figure_at(later, place) is not none {
        inherits(linker, live + deleted, spot, later, place, linked)
      }
    }
  }
}

spec fn reads_same(live: [Sentence], later: [Sentence]) -> Bool {
  opaque
  is_unedited(live, later) and every sentence_at, sentence in later {
    every at, figure in sentence.figures {
      before = live[sentence_at].figures[at]
      has_same_number(before.numeral, figure.numeral)
        and has_same_words(before, live[sentence_at], figure, sentence)
    }
  }
}

// Whether each figure that had links has the very same ones.
spec fn has_same_links(linked: [Sentence], live: [Sentence]) -> Bool {
  opaque
  every spot: Spot {
    if figure_at(live, spot) is some(figure) and figure.links.size > 0 {
      links_at(linked, spot.sentence, spot.figure) == figure.links
    }
  }
}

spec fn comes_before(place: Spot, sentence_at: Int, at: Int) -> Bool {
  place.sentence < sentence_at or place.sentence == sentence_at and place.figure < at
}

// Whether the figures before this one have their links, and `continued` has only their origins.
spec fn are_settled(
  linker: Linker,
  earlier: [Sentence],
  live_count: Int,
  later: [Sentence],
  origins: Map<Spot, Origin>,
  linked: [Sentence],
  continued: Set<Spot>,
  sentence_at: Int,
  at: Int,
) -> Bool {
  (every place: Spot {
    if comes_before(place, sentence_at, at) and figure_at(later, place) is some(figure) {
      origins.get(place) is some(origin)
        and is_allowed(
          linker,
          earlier,
          live_count,
          origin,
          figure,
          later[place.sentence],
          links_at(linked, place.sentence, place.figure),
        )
        and if origin is :continued(spot) and spot.sentence < live_count {
          inherits(linker, earlier, spot, later, place, linked)
        }
    }
  })
    and every spot in continued {
      any place: Spot {
        comes_before(place, sentence_at, at)
          and origins.get(place) == :continued(spot)
          and inherits(linker, earlier, spot, later, place, linked)
      }
    }
}

// Whether each figure has the links that it had, unless it goes on from none and its words allow
// the new ones.
spec fn changes_only_new(
  linker: Linker,
  later: [Sentence],
  origins: Map<Spot, Origin>,
  before: [Sentence],
  after: [Sentence],
) -> Bool {
  every place: Spot {
    links = links_at(after, place.sentence, place.figure)
    links == links_at(before, place.sentence, place.figure)
      or origins.get(place) is some(:new | :copied(_))
        and figure_at(later, place) is some(figure)
        and linker.allows(links, figure, later[place.sentence])
  }
}
