// What's only needed for a REPORT.links that an older version of the program saved.
//
// A field that such a file lacks takes its default. Three of those matter where they're read: a
// sheet with no `location` goes by its name, one with no `separator` seems to have a new one, and a
// link with no `is_count` may be taken for a weight.
import json { Json }
import ./headers
import ./report { Report, Section, Sentence }
import ./sheet { BareTotal, Blanks, Column, Row, Sheet }
import ./subtotals
import ./terms
import ./totals
import ./versions

// The rules by which a sentence's terms are made. Raise it when they change, so that a saved
// sentence doesn't seem to have been reworded. Edition 1 took container numbers apart, 2 had no
// dates, and 3 took B5 apart.
pub const current_edition = 4

// A row as it was saved while a subtotal had both of these flags.
pub data RowV1 {
  number: Size,
  cells: List<Text>,
  id: Int = 0,
  is_gone: Bool = false,
  is_bare_total: Bool = false,
  is_subtotal: Bool = false,
  blanks: Blanks? = none,
  moved_id: Int? = none,
}

pub RowV1 is Json

pub fn from_two_flags(take saved: RowV1) -> Row {
  RowV1 { number, cells, id, is_gone, is_bare_total, is_subtotal, blanks, moved_id } = take saved
  extent: BareTotal = if is_subtotal { :of_hold } else { :of_sheet }
  bare_total = if is_bare_total { some(extent) } else { none }
  Row { number, cells, id, is_gone, bare_total, blanks, moved_id }
}

// Reads saved sheets by today's rules, so that they can be compared with their next versions. A
// header is only looked for once, since a sheet could seem to have yet another at the next look.
pub fn reread_sheets(edit sheets: List<Sheet>, edit knows_titles: Bool) {
  for edit saved in sheets {
    if not knows_titles { find_header(edit saved) }
    fill_and_mark_totals(edit saved)
  }

  knows_titles = true
}

// A title was once taken for the header, which was then saved as a row. The columns keep their
// ids, unless the sheet has had that header before, and so has columns that are waiting for it.
fn find_header(edit saved: Sheet) {
  if saved.rows.all(row => row.is_gone or row.has_number(saved.mark)) { return }
  present =
    saved.rows.filter(row => not row.is_gone).map(row => Row { ..row.as_written(), blanks: none })
  own = Row {
    number: 0,
    cells: saved.columns.map(column => if column.is_gone { "" } else { column.header }),
  }

  count = headers.find([own] + present, saved.mark) else 0
  header_row = (present.get(count - 1) else return).cells
  if saved.columns.any(
    column => column.is_gone and column.header != "" and header_row.has(column.header)
  ) {
    return
  }

  for at, edit column in saved.columns {
    if column.is_gone { continue }
    column = Column {
      ..sheet.describe_column(header_row, at, present[count..], saved.mark),
      id: column.id,
    }
  }

  titles = present[..count].map(row => Row { ..row, is_gone: true })
  saved.rows = copy present[count..] + titles + saved.rows.filter(row => row.is_gone)
}

// Rows were once saved as they're written, with no total or subtotal marked among them. No field
// records that this has been done, so it's tried at every look.
fn fill_and_mark_totals(edit saved: Sheet) {
  if saved.rows.all(row => row.blanks is none) { versions.fill_and_mark_total(edit saved) }
  if not subtotals.may_have_new(saved) { return }
  found = subtotals.find(saved)
  saved.rows = List.filled_by(saved.rows.size, at => {
    if found.has(at) {
      Row { ..saved.rows[at].as_written(), bare_total: :of_hold }
    } else {
      saved.rows[at]
    }
  })

  totals.mark_closing_sum(edit saved)
}

// Returns the report that was saved. If its outline wasn't, the sentences give what they can of it.
pub fn saved_report(sentences: [Sentence], outline: [Section]) -> Report {
  if outline.sum(section => section.entries.count(entry => entry.has_figures)) == sentences.size {
    return Report { sentences, outline }
  }

  var rebuilt = List<Section>()
  for sentence in sentences {
    subjects =
      sentence.heading.split_text(" / ").filter_map(title => terms.subject_of(terms.of(title)))
    report.extend_outline(edit rebuilt, sentence, subjects.reversed())
  }

  Report { sentences, outline: rebuilt }
}
