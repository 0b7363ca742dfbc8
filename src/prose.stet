// Splits plain text or Markdown into sentences. A heading or a table's row counts as one.
import unicode
import ./dates
import ./months

pub data Passage {
  // The bytes of the report that it covers.
  start: Size,
  end: Size,
  // All the headings above it, from the outermost.
  heading: Text,
  opens_paragraph: Bool,
  // How deep it is, if it's a heading itself.
  level: Int? = none,
  // The headers of the columns, if it's a table's row.
  headers: List<Text> = [],
}

type Splitter {
  text: Str,
  passages: List<Passage> = [],
  headings: List<(Int, Text)> = [],
  headers: List<Text> = [],
  // The range of the lines that haven't been split into sentences yet.
  paragraph: (Size, Size)? = none,
  is_in_list: Bool = false,
}

const closers = ascii_set(")\"'*_")
const indentation = ascii_set(" \t>")
const section_number = ascii_set("0123456789.")

const abbreviations: List<Text> = [
  "no", "nos", "nr", "approx", "abt", "ca", "fig", "ref", "mr", "mrs", "ms", "dr", "capt", "messrs",
  "e.g", "i.e", "m.v",
]

fn ends_sentence(before: Str, after: Str) -> Bool {
  rest = after.trim_start()
  if rest.size == after.size { return false }
  if rest.chars.first() is some(next) and unicode.is_lower(next) { return false }
  (_, word) = unicode.split_suffix_where(before, c => unicode.is_letter(c) or c == '.')
  lower = word.lower_ascii()
  not abbreviations.has(lower) and not months.is_abbreviation(lower)
}

// Returns the size of a bullet or a number such as "2." or "3.1)" that begins a line. Only 1 can
// start a list in the middle of a paragraph, since a wrapped sentence may end with a figure.
fn marker_size(line: Str, is_in_paragraph: Bool) -> Size {
  (marker, some(_)) = line.cut(' ') else return 0
  if marker is "-" | "*" | "+" | "•" { return marker.size + 1 }
  digits = marker.strip_suffix(".") else marker.strip_suffix(")") else return 0
  is_number = digits.split('.').all(part => part.size <= 2 and part.to_u64() is not none)
  if is_number and (digits == "1" or not is_in_paragraph) { marker.size + 1 } else { 0 }
}

// A line such as "Gross weight: 12 t" stands alone, even with no full stop before it.
fn is_entry(line: Str) -> Bool {
  (label, some(_)) = line.cut_text(": ") else return false
  label.chars.first() is some(first) and unicode.is_upper(first) and label.words().count() <= 4
}

fn is_rule(line: Str) -> Bool { line.bytes.all(byte => byte is '-' | '=' | '|' | ':' | ' ') }

fn Splitter.add(edit self, start: Size, end: Size, opens_paragraph: Bool, level: Int? = none) {
  heading = @headings.map(((_, title)) => title).join(" / ")
  @passages.push(Passage { start, end, heading, opens_paragraph, level, headers: @headers })
}

fn Splitter.close_paragraph(edit self) {
  (first, end) = @paragraph.take() else return
  var start = first
  for at in first..end {
    if @text[at] is not '.' | '!' | '?' { continue }
    stop = @text.bytes[..end].skip(at + 1, closers)
    if ends_sentence(@text[start..at], @text[stop..end]) {
      @add(start, stop, start == first)
      start = stop
    }
  }

  if not @text[start..end].is_blank() { @add(start, end, start == first) }
}

// The text from `start` to `title` looks like a section's number, but may be a date's day. Either
// way it's no part of the heading that saved sentences are known by.
fn Splitter.add_heading(edit self, level: Int, start: Size, title: Size, end: Size) {
  @headings.retain(((outer, _)) => outer < level)
  is_dated = dates.find_in_prose(@text[start..end]).any(date => start + date.start < title)
  @add(if is_dated { start } else { title }, end, true, level)
  @headings.push((level, @text[title..end].trim()))
}

// Takes the line that runs from `start`, after its indentation, to `end`.
fn Splitter.add_line(edit self, start: Size, end: Size) {
  line = @text[start..end]
  level = line.bytes.skip(0, "#")
  if not line.starts_with("|") { @headers.clear() }
  if is_rule(line) {
    @close_paragraph()
  } else if line.starts_with("|") {
    @close_paragraph()
    @add(start, end, true)
    if @headers.is_empty() { @headers = line.split('|').map(header => copy header.trim()) }
  } else if level > 0 and line.get(level) == ' ' {
    @close_paragraph()
    after_number = line.bytes.skip(level + 1, section_number)
    @add_heading(
      level,
      start + level,
      start + if line.get(after_number) == ' ' { after_number } else { level },
      end,
    )
  } else {
    marker = marker_size(line, @paragraph is not none and not @is_in_list)
    if marker > 0 or is_entry(line) { @close_paragraph() }
    if @paragraph is none { @is_in_list = marker > 0 }
    @paragraph = (@paragraph?.0 else (start + marker), end)
  }
}

pub fn split(text: Str) -> List<Passage> {
  var splitter = Splitter { text }, start = 0
  for line in text.split('\n') {
    content = line.trim_end()
    splitter.add_line(start + content.bytes.skip(0, indentation), start + content.size)
    start += line.size + 1
  }

  splitter.close_paragraph()
  splitter.passages
}
