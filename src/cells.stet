// Reads the text of a sheet's cells and headers.
import unicode
import ./amount { Amount, Mark }
import ./terms
import ./units { Dimension, Quantity, Unit }

// Reads a cell such as 12, 12.5 t, $1,200, (40), 3 bags or nil.
pub fn quantity(cell: Str, mark: Mark) -> Quantity? {
  if cell.equals_no_case_ascii("nil") { return Quantity { amount: Amount.new(0) } }
  text = if cell.strip_prefix("(")?.strip_suffix(")") is some(inside) {
    "-{inside}"
  } else {
    copy cell
  }

  (number, suffix) = unicode.split_prefix_where(text, c => not unicode.is_letter(c) and c != '%')
  unit = units.named(suffix)
  if unit is none and suffix != "" and not terms.is_package_word(suffix.lower_ascii()) {
    return none
  }

  bare = unicode.trim_where(number, c => c.is_space() or c is '$' | '€' | '£')
  Quantity { amount: try amount.parse(bare, mark), unit }
}

// Whether a cell says only that there's nothing in it yet.
pub fn is_placeholder(cell: Str) -> Bool {
  cell.lower_ascii() is "" | "-" | "–" | "?" | "n/a" | "tbc" | "tba" | "tbd" | "pending"
}

// Whether a cell marks its row as a sum of other rows. A "total loss" is a kind of damage.
pub fn is_total_label(cell: Str) -> Bool {
  if cell.size < "total".size or not cell.lower_ascii().contains("total") { return false }
  words = terms.pieces(cell)
  words.any(word => is_total_word(word)) and not words.any(word => word is "loss" | "losses")
}

pub fn says_only_total(cell: Str) -> Bool {
  terms.pieces(cell).all(word => is_total_word(word) or word is "sub" | "grand")
}

pub fn says_subtotal(cell: Str) -> Bool {
  terms.pieces(cell).any(word => word is "sub" | "subtotal" | "subtotals")
}

pub fn says_only_sum(cell: Str) -> Bool { cell.trim_chars(decoration).equals_no_case_ascii("sum") }

const decoration = ascii_set(" .:=*")

fn is_total_word(word: Str) -> Bool { word is "total" | "totals" | "subtotal" | "subtotals" }

// Whether a number after these words is the size of some packages, and not a name such as "day 2".
fn has_packages(words: [Text]) -> Bool {
  lower = words.map(word => word.lower_ascii())
  lower.any(word => terms.is_package_word(word) and word.ends_with("s"))
    and not (lower.last() is some(last) and terms.is_naming(last))
}

// Finds the unit in a header such as "Weight (kg)", "net_mt" or "% wet", but not in "50 kg bags" or
// "Bags (50 kg)".
pub fn header_unit(header: Str) -> Unit? {
  words = unicode
    .split_where(
      header.replace("%", " % "),
      c => c.is_space() or c is '(' | ')' | '[' | ']' | ',' | '_' | '.',
    )
    .filter(word => word != "")
    .map(word => copy word)
  for at, word in reverse words {
    previous: Str = if at > 0 { words[at - 1] } else { "" }
    if previous.to_int() is not none and (at + 1 < words.size or has_packages(words[..at - 1])) {
      continue
    }

    if (units.named("{previous} {word}") else units.named(word)) is some(unit) { return unit }
  }

  none
}

// Finds the kind of quantity that a row's label says it has, as "Net (kg)" and "Weight" do. "Rice
// 25 kg", "Grade L" and "MT Star" don't.
pub fn label_kind(label: Str) -> Dimension? {
  words = terms.pieces(label)
  if words.any(word => word is "weight" | "wt") { return :mass }
  if words.has("volume") { return :volume }
  if not label.has('%')
      and not words.any(word => units.named(word) is not none or word == "cubic") {
    return none
  }

  text = label.cut_last('(').1 else label
  parts = text.replace(".", " ").words().map(word => copy word)
  for at, part in parts {
    is_initials = part.size <= 2 and part.bytes.all(byte => byte is 'A'..='Z')
    if part[0].is_digit() or is_initials and (part.size == 1 or at + 1 < parts.size) { return none }
  }

  header_unit(text)?.dimension
}

// "Hold" and "Lot no." name their rows, but "No." alone may count something.
pub fn is_naming_header(header: Str) -> Bool {
  words = terms.pieces(header)
  words.all(word => terms.is_naming(word) or word == "number")
    and words.any(word => terms.is_naming(word) and not terms.is_number_sign(word))
}

// "Lot" says which thing a row is about, but "Date" and "Gang" only when and by whom it was
// counted.
pub fn is_identifying_header(header: Str) -> Bool {
  is_naming_header(header)
    and not terms.pieces(header).any(word => word is "date" | "day" | "shift" | "gang" | "crane")
}

// Whether a cell begins a detail in a title, as "Draft:" and "Voyage" do.
pub fn introduces_value(cell: Str) -> Bool {
  if cell.ends_with(":") { return true }
  cell != "" and not cell.bytes.any(byte => byte.is_digit()) and is_identifying_header(cell)
}

// Whether a cell reads like the header of a column of numbers: "Hold 1", "Wet" or "Loaded (t)".
pub fn is_usual_header(cell: Str) -> Bool {
  words = terms.pieces(cell)
  words.any(word => terms.is_package_word(word) or is_tally_word(word))
    or words is [_, .., last] and units.named(last) is not none
}

fn is_tally_word(word: Str) -> Bool {
  word is "hold" | "hatch" | "tank" | "lot" | "net" | "gross" | "weight" | "qty" | "quantity"
    or word is "count" | "sound" | "wet" | "torn" | "damage" | "damaged" | "short" | "total"
}
