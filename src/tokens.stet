// Splits a sentence into words, numbers and symbols.
import unicode
import ./amount
import ./terms
import ./units

pub type Kind = word | number | symbol

// A date, a time or a range such as 10-12 is one number token. `text` is in lower case.
pub data Token { kind: Kind, text: Text, start: Size, end: Size }

fn is_digit_at(chars: [Char], at: Int) -> Bool { chars.get(at) is some(c) and c.is_digit() }

fn is_word_at(chars: [Char], at: Int) -> Bool {
  chars.get(at) is some(c) and (c.is_digit() or c == '³' or unicode.is_letter(c))
}

fn starts_number(chars: [Char], at: Size) -> Bool {
  is_free = at == 0 or chars[at - 1].is_space() or chars[at - 1] is '(' | '|' | '*' | '_'
  chars[at].is_digit() or is_free and chars[at] is '-' | '−' | '.' and is_digit_at(chars, at + 1)
}

fn continues(kind: Kind, chars: [Char], at: Size) -> Bool {
  c = chars.get(at) else return false
  match kind {
    :word => is_word_at(chars, at) or c is '-' | '/' and is_word_at(chars, at + 1)
    :number => c.is_digit()
      or is_digit_at(chars, at + 1)
        and (c is '.' | ',' | ':' | '/' | '-' | '–' or amount.grouping_spaces.has("{c}"))
    :symbol => false
  }
}

// Whether a word in lower case says what a number is a number of.
pub fn is_measure(word: Str) -> Bool {
  terms.is_package_word(word) or units.named(word) is not none
}

// Whether a word ends here though a number is joined to it, as in "bags/210" and "4x50". It began
// at `first`.
fn ends_before_number(word: Str, chars: [Char], first: Size, at: Size) -> Bool {
  if chars.get(at) == '/' {
    return is_digit_at(chars, at + 1) and is_measure(word.lower_ascii())
  }

  word is "x" | "X" and is_digit_at(chars, first - 1) and is_digit_at(chars, at)
}

// Leaves out spaces, and Markdown's marks for emphasis and code.
pub fn split(text: Str) -> List<Token> {
  chars = text.char_list()
  var tokens = List<Token>(), at = 0, end = 0
  while at < chars.size {
    first = chars[at]
    (start, first_at) = (end, at)
    kind: Kind = if starts_number(chars, at) {
      :number
    } else if unicode.is_letter(first) {
      :word
    } else {
      :symbol
    }

    loop {
      end += chars[at].utf8_size()
      at += 1
      if not continues(kind, chars, at) { break }
      if kind is :word and ends_before_number(text[start..end], chars, first_at, at) { break }
    }

    if not first.is_space() and first is not '*' | '_' | '`' {
      tokens.push(Token { kind, text: text[start..end].lower_ascii(), start, end })
    }
  }

  tokens
}
