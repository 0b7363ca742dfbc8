// The words for the months, in lower case: each name, its first three letters, and "sept".

const names: List<Text> = [
  "january", "february", "march", "april", "may", "june", "july", "august", "september", "october",
  "november", "december",
]

const by_word: Map<Text, Int> = numbered_words()

pub const words: Set<Text> = Set.of(by_word.keys())

fn numbered_words() -> Map<Text, Int> {
  var found = Map<Text, Int>()
  for at, name in names {
    found[name] = at + 1
    found[short_name(at + 1)] = at + 1
  }

  found["sept"] = 9
  found
}

// January is 1.
pub fn number(word: Str) -> Int? { by_word.get(word) }

pub fn is_month(word: Str) -> Bool { by_word.has(word) }

pub fn short_name(month: Int) -> Str { names[month - 1][..3] }

// "May" is a whole name, so a full stop after it ends a sentence.
pub fn is_abbreviation(word: Str) -> Bool {
  number(word) is some(month) and word != names[month - 1]
}
