// Gives a sentence's tokens the commas that a surveyor's shorthand leaves out.
import ./terms
import ./tokens { Token }

// A word such as BL-102 is a whole name, so the number after it isn't part of it.
pub fn is_code(token: Token) -> Bool {
  token.kind is :word and token.text.bytes.any(byte => byte.is_digit())
}

// Returns the container numbers that some tokens spell.
pub fn containers_in(some_tokens: [Token]) -> Set<Text> {
  terms.of(some_tokens.map(token => token.text).join(" ")).filter(term => terms.is_container(term))
}

// Returns how many of the tokens before a lone digit make one of the sheets' containers with it, as
// in "MSKU 123456 7".
fn container_length(before: [Token], digit: Token, names: Set<Text>) -> Size? {
  if digit.kind is not :number or digit.text.size != 1 { return none }
  last = try before.last()
  length = if last.kind is :number { 2 } else { 1 }
  start = before.last_items(length)
  found = containers_in(copy start + [digit]).difference(containers_in(start))
  if found.has_any(names) { start.size } else { none }
}

// Whether the tokens end with a quantity, as "4,210 wet bags" and "210.5 t" do.
fn ends_quantity(before: [Token]) -> Bool {
  last = before.last() else return false
  tokens.is_measure(last.text) and before.last_items(4).any(token => token.kind is :number)
}

// It has no width, so it isn't joined to the number after it.
fn comma_at(offset: Size) -> Token {
  Token { kind: :symbol, text: ",", start: offset, end: offset }
}

// `names` has the names that the sheets use.
pub fn expand(all: [Token], names: Set<Text>) -> List<Token> {
  var done = List<Token>()
  for at, token in all {
    if container_length(done, token, names) is some(length) {
      parts = done.split_off(done.size - length)
      text = parts.map(part => part.text).join("") + token.text
      done.push(Token { kind: :word, text, start: parts[0].start, end: token.end })
      continue
    }

    is_number = token.kind is :number or terms.spelled_number(token.text) is not none
    if is_number and done.last() is some(last) and is_code(last) { done.push(comma_at(last.end)) }
    is_divider = token.text == "/"
      and all.get(at + 1) is some(next)
      and next.kind is :number
      and next.start == token.end
      and ends_quantity(done)
    done.push(if is_divider { comma_at(token.start) } else { token })
  }

  done
}
