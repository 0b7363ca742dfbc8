// Reduces labels and sentences to terms that can be compared.
//
// A term is one of these:
// - The stem of a word, such as "damag".
// - A name, such as "hold 2", or "msku# 1234567" for a container. Only names have a space in them.
// - The prefix of a name, such as "b-" for B5. Its hyphen tells it from the B of "B/L".
// - A number of three or more digits, or a code such as the "1s" of "tank 1S".
// - A date from dates.stet, such as "7/jan". Only dates have a slash in them.
// - A row's kind of quantity from `of_kind`, such as "=mass". `of` never returns one.
import text_search
import unicode
import ./months
import ./units { Dimension }

fn word_set(words: Str) -> Set<Text> { Set.of(words.words().map(word => copy word)) }

const filler = word_set("""
  a an the of in on at to for from by with and or but as is are was were be been being has have had
  it its this that these those there which while whereas we our i s no nos nr number about per
  """)

// A number after one of these is a name, and not a figure.
const naming = word_set("""
  no nr id ref hold hatch lot bay tank container truck wagon barge silo shed berth deck tier row line
  item parcel seal voyage imo day shift gang crane page section clause paragraph figure fig table
  photo annex appendix sheet code date year ticket
  """)

// These say when or by whom something was counted, or where it's written, and not what it is.
const circumstances = months.words.union(word_set("""
  date day week year shift gang crane voyage imo page section clause paragraph figure fig table photo
  annex appendix sheet
  """))

const package_words = word_set("""
  bags sacks cartons boxes cases crates drums pallets bales bundles coils rolls pieces pcs packages
  pkgs units containers bag sack carton box case crate drum pallet bale bundle coil roll piece package
  """)

const totaling = word_set("total totals totalled totaled totalling totaling altogether overall all")

const small_numbers: List<Text> = """
    zero one two three four five six seven eight nine ten eleven twelve thirteen fourteen fifteen
    sixteen seventeen eighteen nineteen
    """.words()
  .map(word => copy word)

const tens: List<Text> = [
  "twenty", "thirty", "forty", "fifty", "sixty", "seventy", "eighty", "ninety",
]

const digit = ascii_set("0123456789")

// The term that stands for a column's total.
pub const total = "total"

// The term of a row that's labelled with a kind of quantity. No word has it.
pub fn of_kind(kind: Dimension) -> Text { "={kind.name}" }

// These five take a word in lower case.
pub fn is_filler(word: Str) -> Bool { filler.has(word) }
pub fn is_naming(word: Str) -> Bool { naming.has(word) }
pub fn is_subject_word(word: Str) -> Bool { naming.has(word) and not circumstances.has(word) }
pub fn is_package_word(word: Str) -> Bool { package_words.has(word) }
pub fn is_number_sign(word: Str) -> Bool { word is "no" | "nos" | "nr" }

// Reads a number below a hundred that's written in lower-case words, such as forty-two.
pub fn spelled_number(word: Str) -> Int? {
  if small_numbers.find_where(small => small == word) is some(number) { return number }
  (first, rest) = word.cut('-')
  whole_tens = 20 + 10 * (try tens.find_where(ten => ten == first))
  second = rest else return whole_tens
  whole_tens + 1 + (try small_numbers[1..10].find_where(small => small == second))
}

// Whether a word could be the letters of a container number. Seals have seven digits too.
fn is_container_prefix(word: Str) -> Bool {
  word.size == 4 and word.bytes.all(byte => byte.is_letter()) and not is_naming(word)
}

fn is_digits(word: Str, count: Size) -> Bool {
  word.size == count and word.bytes.all(byte => byte.is_digit())
}

// Takes two words in lower case.
pub fn is_container_number(letters: Str, digits: Str) -> Bool {
  is_digits(digits, 7) and is_container_prefix(letters)
}

// A run of letters or of digits, and the text between it and the one before.
data Run { text: Text = "", gap: Text = "" }

// Splits text into runs, without case or accents. A container's last digit is joined to the six
// before it.
fn runs(text: Str) -> List<Run> {
  var found = List<Run>(), was_digit: Bool? = none, gap = ""
  for c in text_search.fold(text).chars {
    if not c.is_digit() and not unicode.is_letter(c) {
      was_digit = none
      gap.push_char(c)
      continue
    }

    if was_digit != c.is_digit() { found.push(Run { gap: replace(edit gap, "") }) }
    found[found.size - 1].text.push_char(c)
    was_digit = c.is_digit()
  }

  for at in reverse 2..found.size {
    if is_digits(found[at].text, 1)
        and is_digits(found[at - 1].text, 6)
        and is_container_prefix(found[at - 2].text) {
      last = found.remove(at)
      found[at - 1].text.add(last.text)
    }
  }

  found
}

pub fn pieces(text: Str) -> List<Text> { runs(text).map(run => run.text) }

fn stem(word: Str) -> Text {
  if totaling.has(word) { return total }
  var rest = word
  for ending in ["s", "ing", "ed", "e"] {
    if rest.strip_suffix(ending) is some(shorter) and shorter.size >= 3 { rest = shorter }
  }

  match rest {
    "weight" | "wt" => "weigh"
    "nett" => "net"
    else => rest
  }
}

// Returns the code that a piece is, if any. After "hold", that may be "2", "two" or "B".
fn code(piece: Str, previous: Str) -> Text? {
  if piece[0].is_digit() {
    return piece[min(piece.bytes.skip(0, "0"), piece.size - 1)..]
  }

  if not is_naming(previous) { return none }
  if spelled_number(piece) is some(number) { return "{number}" }
  if piece.size == 1 and piece != "s" { piece } else { none }
}

fn is_lettered_code(word: Str) -> Bool {
  word.size > 1 and word.bytes.skip(0, digit) == word.size - 1
}

// Returns the codes such as the 1S of "tank 1S", whose letter alone might be passed over as filler.
fn lettered_codes(text: Str) -> List<Text> {
  unicode
    .split_where(text, c => not c.is_digit() and not unicode.is_letter(c))
    .filter(word => is_lettered_code(word))
    .map(word => word.lower_ascii())
    .filter(word => is_filler(word.last_bytes(1)))
}

// Whether a letter, or a word that's no term by itself, begins a name such as B5, R-12 or MT4. The
// volume in "Net (M3)" or "m3" doesn't.
fn is_prefix(word: Str, next: Run, text: Str) -> Bool {
  if not next.text[0].is_digit() or next.gap is not "" | "-" | "–" | "/" | "." | "_" {
    return false
  }

  if next.gap == "" and units.named(word + next.text) is not none {
    capitals = (word + next.text).upper_ascii()
    return text.contains(capitals) and not text.contains("({capitals})")
  }

  is_letter(word) or filler.has(word) and not is_naming(word) or units.named(word) is not none
}

fn is_letter(word: Str) -> Bool { word.size == 1 and word[0].is_letter() }

// Whether a letter begins a name though a space follows it, as in "B 5". "A 20-foot box" is no
// name.
fn is_spaced_prefix(word: Str, next: Run) -> Bool {
  is_letter(word) and not filler.has(word) and next.gap.is_blank() and next.text[0].is_digit()
}

// What a run does in its text.
type Part =
  | container_letters
  | container_digits
  | prefix              // It's the B of B5.
  | code(Text)          // It's the 2 of "hold 2".
  | leading_code(Text)  // It's the 2 of "No. 2 hold".
  | word
  | joiner  // It's inside a name or a list of them, as in "holds No. 1 and 2".
  | other   // It's filler or a unit.

fn part_at(all: [Run], at: Size, text: Str) -> Part {
  word = all[at].text
  previous: Str = if at > 0 { all[at - 1].text } else { "" }
  next = all.get(at + 1)
  if next is some(digits) and is_container_number(word, digits.text) { return :container_letters }
  if is_container_number(previous, word) { return :container_digits }
  starts_word = at == 0 or all[at].gap != ""
  if next is some(digits) and starts_word and is_prefix(word, digits, text) { return :prefix }
  if code(word, previous) is some(number) {
    is_leading = is_number_sign(previous) and next is some(noun) and is_naming(noun.text)
    return if is_leading { :leading_code(number) } else { :code(number) }
  }

  if not filler.has(word) and units.named(word) is none { return :word }
  if is_number_sign(word) or word is "and" | "number" { :joiner } else { :other }
}

// Returns the terms of some text, in which every number is taken to name something.
pub fn of(text: Str) -> Set<Text> {
  all = runs(text)

  // `subject` is what a code would name if it came next.
  var found = Set.of(lettered_codes(text)), subject = ""
  for at, run in all {
    match part_at(all, at, text) {
      :container_letters | :joiner => {}
      :container_digits => {
        found.add("{all[at - 1].text}# {run.text}")
        subject = ""
      }
      :prefix => {
        subject = "{run.text}-"
        found.add(subject)
      }
      :code(number) => add_name(edit found, subject, number)
      :leading_code(number) => {
        subject = stem(all[at + 1].text)
        add_name(edit found, subject, number)
      }
      :word => {
        subject = stem(run.text)
        found.add(subject)
      }
      :other => subject = ""
    }

    // Such a letter has a part of its own too, as "lot B 5" is also about lot B.
    if subject != "" and all.get(at + 1) is some(next) and is_spaced_prefix(run.text, next) {
      subject = "{run.text}-"
    }
  }

  found
}

// A long number is a term by itself, since it's unlikely to be there by chance.
fn add_name(edit found: Set<Text>, subject: Str, number: Str) {
  if subject != "" { found.add("{subject} {number}") }
  if number.size >= 3 { found.add(number) }
}

pub fn is_name(term: Str) -> Bool { term.has(' ') }

pub fn is_date(term: Str) -> Bool { term.has('/') }

pub fn is_container(term: Str) -> Bool { term.has('#') }

// Whether a term is the first word of a name among `all`, as "hold" is of "hold 2".
pub fn is_kind_of_name(term: Str, all: Set<Text>) -> Bool {
  all.any(other => is_name(other) and other.cut(' ').0 == term)
}

const packages: Set<Text> = Set.of(package_words.map(word => stem(word)))
const generic: Set<Text> = Set.of(naming.union(package_words).map(word => stem(word)))

const circumstantial: Set<Text> = Set.of(circumstances.map(word => stem(word)))

// Whether a term names a hold, a container or the like, as "day 2" and "photo 3" don't.
pub fn names_subject(term: Str) -> Bool {
  is_name(term) and not circumstantial.has(term.cut(' ').0)
}

// Returns the terms by which a heading names a hold or the like, with the letter of "tank 1P".
pub fn subject_of(heading: Set<Text>) -> Set<Text>? {
  if not heading.any(term => names_subject(term)) { return none }
  heading.filter(term => names_subject(term) or term.size == 1 or is_lettered_code(term))
}

pub fn is_package(term: Str) -> Bool { packages.has(term) }

// Whether a term says what was measured, as "wet" does, and "bag" and "hold 2" don't.
pub fn is_descriptive(term: Str) -> Bool { not is_name(term) and not generic.has(term) }

// Whether a term says what a row is, as "coffee" does, and the digits of "lot 123" and "all" don't.
pub fn describes_row(term: Str) -> Bool {
  is_descriptive(term) and not term[0].is_digit() and term != total
}

// Whether the two name different things of one kind, as "hold 1" and "hold 2" do, and agree on none
// of that kind.
pub fn contradict(first: Set<Text>, second: Set<Text>) -> Bool {
  first.any(name => {
    (kind, some(_)) = name.cut(' ') else return false
    rivals = second.filter(other => is_name(other) and other.cut(' ').0 == kind)
    not rivals.is_empty() and not rivals.any(rival => first.has(rival))
  })
}

// Whether both have container numbers, and none in common.
pub fn differ_in_container(first: Set<Text>, second: Set<Text>) -> Bool {
  first.any(term => is_container(term))
    and second.any(term => is_container(term))
    and not first.any(term => is_container(term) and second.has(term))
}
