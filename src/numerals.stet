// Tells a sentence's figures from its other numbers, such as dates and the names of holds.
import json { Json }
import ./amount { Amount, Mark }
import ./months { is_month }
import ./shorthand
import ./style { Direction }
import ./terms
import ./tokens { Token }
import ./units { Unit }

// All that a figure says.
pub data Numeral {
  amount: Amount,
  scale: Size = 0,
  unit: Unit? = none,
  // It counts packages, so it isn't a weight.
  is_count: Bool = false,
  // It follows a word such as "about", "over" or "nearly".
  hedge: Direction? = none,
  is_spelled: Bool = false,
}

// How a figure was typed, so that its correction can look the same.
pub data Spelling { text: Text, mark: Mark, grouping: Text, suffix: Text }

pub Numeral is Json
pub Spelling is Json

pub type Meaning = figure(Numeral, Spelling) | clause_break

// The bytes of a sentence that are a figure, or the end of a clause.
pub data Span { start: Size, end: Size, meaning: Meaning }

pub fn Numeral.says_same(self, other: Numeral) -> Bool {
  (@amount, @scale, @unit, @hedge) == (other.amount, other.scale, other.unit, other.hedge)
}

// Whether it's written as a whole number below 100, as 96 t is, and 12.0 and 2 million aren't.
pub fn Numeral.is_small(self) -> Bool {
  @amount.places == 0 and @scale == 0 and @amount.digits.to_int() is some(-99..=99)
}

pub fn Spelling.write(self, number: Amount) -> Text { number.format(@mark, @grouping) + @suffix }

table scale_of(word: Str) -> Size? {
  "k" or "thousand" => 3
  "million"         => 6
  "billion"         => 9
  else              => none
}

table hedge_of(phrase: Str) -> Direction? {
  "about" or "abt" or "approx" or "approximately" or "around" or "roughly" or "some" or "~" => :nearest
  "over" or "more than" or "at least" => :down
  "nearly" or "almost" or "under" or "less than" or "fewer than" => :up
  else                                => none
}

fn is_article(word: Str) -> Bool { word is "the" | "this" | "that" | "each" | "same" | "per" }

fn is_clause_break(word: Str) -> Bool {
  word is "," | ";" | "|" | "and" | "but" | "while" | "whereas" | "with" | "against" | "plus"
}

// `names` has the names that the sheets use, such as "pier 4".
type Scanner { text: Str, tokens: List<Token>, names: read Set<Text> }

// Returns a token's text, which is empty beyond either end of the sentence.
fn Scanner.word(self, at: Int) -> Str {
  if 0 <= at < @tokens.size { @tokens[at].text } else { "" }
}

// Whether there's no space between this token and the next.
fn Scanner.is_joined(self, at: Int) -> Bool {
  0 <= at < @tokens.size - 1 and @tokens[at].end == @tokens[at + 1].start
}

// Returns the position of the word before a token, across the dot of "No." or "approx.".
fn Scanner.before(self, at: Int) -> Int {
  if @word(at - 1) == "." { at - 2 } else { at - 1 }
}

// Returns the figure that a number would be, by the words around it, and its last token.
fn Scanner.numeral(self, at: Size) -> (Numeral, Mark, Size)? {
  word = @word(at)
  mark: Mark = if amount.parse(word, :point) is none and word.has(',') { :comma } else { :point }
  spelled = terms.spelled_number(word).map(number => Amount.new(number))
  var numeral = Numeral {
    amount: try (spelled else amount.parse(word, mark)),
    is_spelled: spelled is not none,
  }

  var last = at
  if scale_of(@word(last + 1)) is some(scale) {
    numeral.scale = scale
    last += 1
  }

  for length in [2, 1] {
    phrase = if length == 2 { "{@word(last + 1)} {@word(last + 2)}" } else { copy @word(last + 1) }
    numeral.unit = units.named(phrase) else continue
    last += length
    break
  }

  numeral.is_count = numeral.unit is none
    and (terms.is_package_word(@word(last + 1))
      or terms.is_package_word(@word(last + 2)) and @tokens[last + 1].kind is :word)
  before = if @word(at - 1) is "$" | "€" | "£" { at - 2 } else { @before(at) }
  numeral.hedge = @hedge(before)
  (numeral, mark, last)
}

// Returns the hedge that ends with this token. "No more than" is the opposite of "more than".
fn Scanner.hedge(self, at: Int) -> Direction? {
  (direction, first) = if hedge_of(@word(at)) is some(found) {
    (found, at)
  } else {
    (try hedge_of("{@word(at - 1)} {@word(at)}"), at - 1)
  }

  if @word(first - 1) is not "no" | "not" { return direction }
  match direction {
    :nearest => :nearest
    :down => :up
    :up => :down
  }
}

// Whether a number is part of something else, as in 3rd, 007, v1.2, 20-foot, "one of", "2 dozen" or
// "two hundred".
fn Scanner.is_fragment(self, at: Size, last: Size, numeral: Numeral) -> Bool {
  word = @word(at)
  if @word(at + 1) == "dozen" { return true }
  if numeral.is_spelled {
    next = if @word(last + 1) == "and" { last + 2 } else { last + 1 }
    return word == "one" and not numeral.is_count and numeral.unit is none
      or @word(at + 1) == "hundred"
      or @word(last) == "thousand" and terms.spelled_number(@word(next)) is not none
      or [at - 1, at - 2].any(i => @word(i) is "hundred" | "thousand")
  }

  if @is_times(at - 1) and not @is_package_size(at) { return true }
  ends_code = @is_joined(at - 2)
    and @is_joined(at - 1)
    and @word(at - 1) is "." | ","
    and @word(at - 2).bytes.last() is some('0'..='9')
  ends_code
    or word.starts_with("0") and word.get(1) is some('0'..='9')
    or @is_joined(at - 1) and @word(at - 1) is "/" | "#" | "^"
    or last == at and @runs_on(at)
}

// Whether a number is joined to a hyphen, or to a word other than its packages.
fn Scanner.runs_on(self, at: Size) -> Bool {
  if not @is_joined(at) { return false }
  if @is_times(at + 1) { return not @is_package_size(at + 2) }
  @word(at + 1) == "-" or @tokens[at + 1].kind is :word and not terms.is_package_word(@word(at + 1))
}

// Whether a token is the x of "4x50".
fn Scanner.is_times(self, at: Int) -> Bool {
  @word(at) == "x" and @is_joined(at - 1) and @is_joined(at) and @tokens[at + 1].kind is :number
}

// Whether a number is the size of some packages, as in "50 kg" or "40 ft containers", and not one
// side of "20x8 ft".
fn Scanner.is_package_size(self, at: Int) -> Bool {
  units.named(@word(at + 1)) is some(unit) and unit.dimension is not :length
    or [at + 1, at + 2].any(i => terms.is_package_word(@word(i)) and @word(i).ends_with("s"))
}

// "May" needs its capital, since "12 may be wet" is no date.
fn Scanner.has_month(self, at: Int) -> Bool {
  is_month(@word(at)) and not @text[@tokens[at].start..].starts_with("may")
}

// Whether a number is a day or a year beside a month, as in "6 to 8 May" or "May 9, 2027".
fn Scanner.is_date(self, at: Size) -> Bool {
  match @word(at).to_int() else terms.spelled_number(@word(at)) {
    some(1..=31) => @has_month(@before(at))
      or @has_month(at + 1)
      or @word(at + 1) == "/" and is_month(@word(at + 2).cut('/').0)
      or @word(at + 1) is "to" | "and" and @word(at + 2).to_u64() is not none and @has_month(at + 3)
    some(1900..=2099) => is_month(@word(@before(at)))
      or @has_month(at + 1)
      or @word(at - 1) == "," and is_month(@word(@before(at - 2)))
      or @ends_day(if @word(at - 1) == "," { at - 2 } else { at - 1 })
    else => false
  }
}

// Whether a token is the last of "May 9" or "May 9th".
fn Scanner.ends_day(self, at: Int) -> Bool {
  day = if @word(at) is "st" | "nd" | "rd" | "th" { at - 1 } else { at }
  @word(day).to_int() is some(1..=31) and @has_month(@before(day))
}

// Whether a word such as "hold" has its number before it, as in "No. 2 hold" but not in "truck No.
// 2 lot".
fn Scanner.is_numbered(self, at: Int) -> Bool {
  sign = @before(at - 1)
  @word(at - 1).to_u64() is not none
    and terms.is_number_sign(@word(sign))
    and not terms.is_naming(@word(sign - 1))
}

// Whether a word such as "hold" needs no number, as in "this hold" or "the forward hold".
fn Scanner.has_article(self, at: Int) -> Bool {
  is_article(@word(at - 1))
    or is_article(@word(at - 2))
      and @tokens[at - 1].kind is :word
      and not terms.is_naming(@word(at - 1))
      and not terms.is_filler(@word(at - 1))
}

// Whether a number ends a container number, which the sheets may not have. "Gave 1243700" and "RICE
// 1243700" have four letters and seven digits too, but a container's letters mostly end in U.
fn Scanner.is_container(self, at: Size) -> Bool {
  if not terms.is_container_number(@word(at - 1), @word(at)) { return false }
  letters = @text[@tokens[at - 1].start..@tokens[at - 1].end]
  letters == letters.upper_ascii()
    and (letters.ends_with("U") or @word(@before(at - 1)) is "container" | "no")
}

// Whether a number is a date or a name. `follows_name` is true for the 2 in "holds 1 and 2".
fn Scanner.is_name(self, at: Size, numeral: Numeral, follows_name: Bool) -> Bool {
  if numeral.unit is not none or @word(at).has(',') { return false }
  before = @word(@before(at))
  if terms.is_naming(before) {
    // Neither "in No. 2 hold 12 bags were wet" nor "in this hold 12 bags were" is about hold 12.
    is_numbered = @is_numbered(@before(at))
    if is_numbered and numeral.is_count { return false }
    if not (is_numbered or numeral.is_count and @has_article(@before(at))) { return true }
  }

  if numeral.amount.places > 0 { return false }
  if @is_container(at) { return true }
  if terms.of("{before} {@word(at)}").any(term => @names.has(term) and terms.is_name(term)) {
    return true
  }

  is_listed = follows_name or before is "holds" | "hatches" | "lots" | "tanks" | "pages" | "nos"
  not numeral.is_count and (is_listed or @is_date(at))
}

fn Scanner.spelling(self, at: Size, last: Size, mark: Mark) -> Spelling {
  number = @tokens[at]
  whole = number.text.cut_text(mark.decimal).0
  is_ungrouped =
    whole.bytes.count(byte => byte.is_digit()) > 3 and not whole.contains(mark.grouping)
  grouping = amount.grouping_spaces.first_where(space => whole.contains(space))
    else (if is_ungrouped { "" } else { mark.grouping })
  suffix = plain(@text[number.end..@tokens[last].end])
  Spelling { text: @text[number.start..number.end] + suffix, mark, grouping, suffix }
}

// Drops emphasis and line breaks from the text between a number and the end of its unit.
fn plain(suffix: Str) -> Text {
  bare = suffix.replace("*", "").replace("_", "").replace("`", "")
  words = bare.words().list().join(" ")
  if bare.trim_start() == bare { words } else { " {words}" }
}

// Makes one token of "twenty five", as there is of "twenty-five".
fn join_number_words(take all: List<Token>) -> List<Token> {
  var joined = List<Token>()
  for token in take all {
    if edit joined.last() is some(last)
        and terms.spelled_number("{last.text}-{token.text}") is not none {
      last.text.add("-{token.text}")
      last.end = token.end
    } else {
      joined.push(token)
    }
  }

  joined
}

// Returns a sentence's figures and clause breaks, in order.
pub fn find(text: Str, names: Set<Text>) -> List<Span> {
  scanner = Scanner {
    text,
    tokens: shorthand.expand(join_number_words(tokens.split(text)), names),
    names,
  }

  var spans = List<Span>(), listed_name: Int? = none
  for at, token in scanner.tokens {
    if is_clause_break(token.text) {
      spans.push(Span { start: token.start, end: token.end, meaning: :clause_break })
    }

    (numeral, mark, last) = scanner.numeral(at) else continue
    if scanner.is_fragment(at, last, numeral) { continue }
    follows_name = listed_name == at - 2 and scanner.word(at - 1) is "," | "and"
    if not scanner.is_name(at, numeral, follows_name) {
      spelling = scanner.spelling(at, last, mark)
      spans.push(Span {
        start: token.start,
        end: scanner.tokens[last].end,
        meaning: :figure(numeral, spelling),
      })
    } else if follows_name {
      _ = spans.pop()  // A list of names stays in one clause.
      if scanner.word(at - 1) == "," { listed_name = at }
    } else if scanner.word(scanner.before(at)).ends_with("s") {
      listed_name = at
    }
  }

  spans
}
