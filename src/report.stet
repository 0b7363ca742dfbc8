// A report's figures, each with the words around it that hint at its source.
import json { Json }
import unicode
import ./cells
import ./dates { Date }
import ./numerals { Numeral, Span, Spelling }
import ./prose { Passage }
import ./terms
import ./units { Unit }
import ./upgrades
import ./verdict { Link }

// Both count from 1, and a column counts characters.
pub data Position { line: Size, column: Size }

pub data Figure {
  position: Position,
  numeral: Numeral,
  spelling: Spelling,
  // The terms of its own clause. If that names nothing, it takes the last names before it.
  terms: Set<Text>,
  // The units that it may be in, if it has none of its own, as in "from 12 to 13 t".
  nearby_units: List<Unit>,
  links: List<Link> = [],
}

pub data Sentence {
  text: Text,
  // The text without its figures, which stays the same when one is corrected. In a table, their
  // headers take their places.
  frame: Text,
  heading: Text,
  terms: Set<Text>,
  // The terms of its headings and of the sentence before it, and the last names in its paragraph.
  background: Set<Text>,
  // What each of its headings names, if that's a hold or the like, from the nearest outwards.
  subjects: List<Set<Text>> = [],
  // The terms of all its headings, without their figures.
  titles: Set<Text> = Set(),
  // The terms of the sentence before it in its paragraph.
  previous: Set<Text> = Set(),
  figures: List<Figure>,
  // Which rules made its terms, as upgrades.stet lists them.
  edition: Int = 1,
}

// A sentence, a heading or a table's row, whether or not it has figures.
pub data Entry { text: Text, heading: Text, is_heading: Bool, has_figures: Bool }

// A run of the report that's under the same subjects. Each heading that has one begins another.
pub data Section { subjects: List<Set<Text>>, entries: List<Entry> }

// Only the sentences that have figures are among `sentences`.
pub data Report { sentences: List<Sentence>, outline: List<Section> }

pub Sentence is Json
pub Section is Json

// Returns none for a section that's about no hold or the like.
pub fn Section.title(self) -> Text? {
  names = @subjects.map(subject => subject.keys().sorted().join(","))
  if names.is_empty() { none } else { names.join("/") }
}

// Turns offsets into positions. It's asked in order, so it reads the text once.
type Locator { text: Str, offset: Size = 0, position: Position = Position { line: 1, column: 1 } }

fn Locator.locate(edit self, offset: Size) -> Position {
  for c in @text[@offset..offset].chars {
    @position.column += 1
    if c == '\n' { @position = Position { line: @position.line + 1, column: 1 } }
  }

  @offset = offset
  @position
}

// A clause's figures, and the terms of the rest of it. In a table, `header` is its column's.
data Clause { figures: List<Span> = [], terms: Set<Text> = Set(), header: Text = "" }

// No figure is part of a date, as in "in May 12 bags were wet", unless it may well be the year.
fn dates_in(text: Str, spans: [Span]) -> List<Date> {
  var masked = "", done = 0
  for span in spans {
    :figure(numeral, spelling) = span.meaning else continue
    if spelling.text.to_int() is some(1900..=2099) and not numeral.is_count { continue }
    masked.add(text[done..span.start] + "x".repeat(span.end - span.start))
    done = span.end
  }

  dates.find_in_prose(masked + text[done..])
}

// Returns the terms of part of a text. A date ends a name, so "hold 2, 3 May" doesn't name hold 3.
fn terms_between(text: Str, start: Size, end: Size, all_dates: [Date]) -> Set<Text> {
  var found = Set<Text>(), done = start
  for date in all_dates {
    if not (start <= date.start < end) { continue }
    found.add_all(terms.of(text[done..date.start]))
    found.extend(date.mentioning_terms())
    done = date.start
  }

  found.union(terms.of(text[done..end]))
}

fn split_clauses(text: Str, spans: [Span], headers: [Text]) -> List<Clause> {
  var clauses = List<Clause>(), clause = Clause {}, done = 0, column = 0
  all_dates = dates_in(text, spans)
  for span in spans {
    clause.terms.add_all(terms_between(text, done, span.start, all_dates))
    done = span.end
    if span.meaning is :figure(numeral, spelling) {
      if is_row_name(clause.header, numeral) {
        clause.terms.add_all(terms.of("{clause.header} {spelling.text}"))
      } else {
        clause.figures.push(span)
        clause.terms.add_all(terms.of(clause.header))
        for date in dates.find_in_prose(clause.header) {
          clause.terms.extend(date.mentioning_terms())
        }
      }
    } else {
      if text[span.start..span.end] == "|" { column += 1 }
      clauses.push(replace(edit clause, Clause { header: headers.get(column) else "" }))
    }
  }

  clause.terms.add_all(terms_between(text, done, text.size, all_dates))
  clauses.push(clause)
  clauses
}

// In a table, the 2 under "Hold" isn't a figure.
fn is_row_name(header: Str, numeral: Numeral) -> Bool {
  numeral.unit is none and cells.is_naming_header(header)
}

fn names_in(all: Set<Text>) -> Set<Text> { all.filter(term => terms.is_name(term)) }

fn single_spaced(text: Str) -> Text { unicode.words(text).join(" ") }

fn frame_of(text: Str, clauses: [Clause]) -> Text {
  var frame = "", done = 0
  for clause in clauses {
    for span in clause.figures {
      frame.add("{text[done..span.start]}#{clause.header}")
      done = span.end
    }
  }

  single_spaced(frame + text[done..])
}

// `last_names` has the last names in the paragraph before this sentence, and then in it too.
fn read_sentence(
  passage: Passage,
  known_names: Set<Text>,
  edit locator: Locator,
  edit last_names: Set<Text>,
) -> Sentence {
  text = locator.text[passage.start..passage.end]
  spans = numerals.find(text, known_names)
  clauses = split_clauses(text, spans, passage.headers)
  var sentence_units = List<Unit>()
  for span in spans {
    if span.meaning is :figure(Numeral { unit: some(unit), .. }, _) {
      _ = sentence_units.push_unique(unit)
    }
  }

  var sentence = Sentence {
    text: single_spaced(text),
    frame: frame_of(text, clauses),
    heading: passage.heading,
    terms: Set(),
    background: last_names,
    figures: [],
    edition: upgrades.current_edition,
  }

  var names = Set<Text>()
  for clause in clauses {
    sentence.terms.add_all(clause.terms)
    if clause.terms.any(term => terms.is_name(term)) { names = names_in(clause.terms) }
    for span in clause.figures {
      :figure(numeral, spelling) = span.meaning else panic("a clause keeps only figures")
      sentence.figures.push(Figure {
        position: locator.locate(passage.start + span.start),
        numeral,
        spelling,
        terms: clause.terms.union(names),
        nearby_units: if cells.header_unit(clause.header) is some(unit) {
          [unit]
        } else {
          sentence_units
        },
      })
    }
  }

  if not names.is_empty() { last_names = names }
  sentence
}

pub fn extend_outline(
  edit outline: List<Section>,
  sentence: Sentence,
  subjects: [Set<Text>],
  is_heading: Bool = false,
  opens_section: Bool = false,
) {
  if opens_section or outline.last()?.subjects != subjects {
    outline.push(Section { subjects, entries: [] })
  }

  outline[outline.size - 1].entries.push(Entry {
    text: sentence.text,
    heading: sentence.heading,
    is_heading,
    has_figures: not sentence.figures.is_empty(),
  })
}

// `known_names` has the sheets' names, such as "pier 4".
pub fn parse(text: Str, known_names: Set<Text>) -> Report {
  var found = Report { sentences: [], outline: [] }, locator = Locator { text }
  var previous_terms = Set<Text>(), last_names = Set<Text>()
  var subjects = List<(Int, Set<Text>)>(), titles = List<(Int, Set<Text>)>()
  for passage in prose.split(text) {
    if passage.opens_paragraph {
      previous_terms.clear()
      last_names.clear()
    }

    var sentence = read_sentence(passage, known_names, edit locator, edit last_names)
    sentence.background.add_all(previous_terms.filter(term => not terms.is_name(term)))
    sentence.previous = replace(edit previous_terms, sentence.terms)
    var opens_section = false
    if passage.level is some(level) {
      titles.retain(((outer, _)) => outer < level)
      titles.push((level, sentence.terms))
      subjects.retain(((outer, _)) => outer < level)
      if terms.subject_of(sentence.terms) is some(subject) {
        subjects.insert(0, (level, subject))
        opens_section = true
      }
    }

    sentence.subjects = subjects.map(((_, subject)) => subject)
    is_heading = passage.level is not none
    extend_outline(edit found.outline, sentence, sentence.subjects, is_heading, opens_section)
    if sentence.figures.is_empty() { continue }
    for (_, title) in titles { sentence.titles.add_all(title) }
    sentence.background.add_all(terms.of(passage.heading))
    sentence.background.add_all(sentence.titles.filter(term => terms.is_date(term)))
    found.sentences.push(sentence)
  }

  found
}
