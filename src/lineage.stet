// Recognizes a report's figures after their sentences have been moved, reworded or corrected.
import ./amount { Amount }
import ./pairing { Pairing, overlap }
import ./report { Figure, Sentence }
import ./terms

// A figure's place in a list of sentences.
pub data Spot { sentence: Size, figure: Size }

// A figure may go on from an earlier one, or be a copy of one.
pub type Origin = continued(Spot) | copied(Spot) | new

// What has to be equal for two figures to be in the same place. Each Int stands for a text.
data Keys { text: Int, frame: Int, heading: Int, background: Int, ordinal: Size }

type Version { sentences: [Sentence], spots: List<Spot> = [], keys: List<Keys> = [] }

fn number_of(text: Str, edit numbers: Map<Text, Int>) -> Int {
  next = numbers.size
  numbers.get_or_insert(text, next)
}

// Deleted sentences come from `live_count` on, and only their linked figures matter.
fn Version.new(sentences: [Sentence], live_count: Size, edit numbers: Map<Text, Int>) -> Version {
  var version = Version { sentences }
  for at, sentence in sentences {
    keys = Keys {
      text: number_of(sentence.text, edit numbers),
      frame: number_of(sentence.frame, edit numbers),
      heading: number_of(sentence.heading, edit numbers),
      background: number_of(sentence.background.keys().sorted().join(","), edit numbers),
      ordinal: 0,
    }

    for ordinal, figure in sentence.figures {
      if at >= live_count and figure.links.is_empty() { continue }
      version.spots.push(Spot { sentence: at, figure: ordinal })
      version.keys.push(Keys { ..keys, ordinal })
    }
  }

  version
}

fn Version.sentence(self, at: Size) -> read Sentence { @sentences[@spots[at].sentence] }
fn Version.figure(self, at: Size) -> read Figure { @sentence(at).figures[@spots[at].figure] }

fn Version.by_amount(self, positions: [Size]) -> Map<Amount, List<Size>> {
  pairing.group(positions, at => some(@figure(at).numeral.amount))
}

// The parts of its keys that a figure may have changed, from the safest guess to the boldest.
table Pass            | ignores_figures: Bool | ignores_background: Bool {
  untouched           | false                 | false
  corrected           | true                  | false
  moved               | false                 | true
  moved_and_corrected | true                  | true
}

fn Keys.under(self, pass: Pass) -> Keys {
  Keys {
    ..self,
    text: if pass.ignores_figures { 0 } else { @text },
    background: if pass.ignores_background { 0 } else { @background },
  }
}

// A number this long is unlikely to be typed twice by chance.
fn is_distinctive(number: Amount) -> Bool {
  number.digits.magnitude.decimal().size - number.trailing_zeros() >= 3
}

// Scores two figures that have the same number. One that was deleted or edited in this very save is
// `is_recent`, and needs no words in common. Returns none if they're about different things.
fn likeness(before: Version, from: Size, after: Version, to: Size, is_recent: Bool) -> Int? {
  (old_sentence, new_sentence) = (before.sentence(from), after.sentence(to))
  (old_figure, new_figure) = (before.figure(from), after.figure(to))
  is_same_text = before.keys[from].text == after.keys[to].text
  clause = if old_figure.terms == new_figure.terms {
    100
  } else {
    overlap(old_figure.terms, new_figure.terms)
  }

  sentence = if is_same_text { 100 } else { overlap(old_sentence.terms, new_sentence.terms) }
  if not is_distinctive(new_figure.numeral.amount) {
    if not is_same_text and terms.contradict(old_figure.terms, new_sentence.terms) { return none }
    if not is_recent
        and (clause < 50
          or sentence == 0
          or terms.contradict(old_sentence.background, new_sentence.background)) {
      return none
    }
  } else if not is_recent and sentence == 0 {
    return none
  }

  unit = if old_figure.numeral.unit == new_figure.numeral.unit { 100 } else { 0 }
  shared = old_figure.terms.count(term => terms.is_descriptive(term) and new_figure.terms.has(term))
  surroundings = 2 * sentence + overlap(old_sentence.background, new_sentence.background)
  4 * (unit + clause + 100 * shared) + surroundings
}

// Returns the origin of each figure in `later`, in order. The sentences of `earlier` from
// `live_count` on were deleted before now, and may have been pasted back.
pub fn trace_origins(earlier: [Sentence], live_count: Size, later: [Sentence]) -> List<Origin> {
  var numbers = Map<Text, Int>()
  before = Version.new(earlier, live_count, edit numbers)
  after = Version.new(later, later.size, edit numbers)
  live_figures = before.spots.partition_point(spot => spot.sentence < live_count)
  var pairs = Pairing.new(before.spots.size, after.spots.size)
  for pass in Pass.all {
    pairs.join_in_order(
      at => if at < live_figures or pass is :untouched {
        before.keys[at].under(pass)
      } else {
        none
      },
      at => some(after.keys[at].under(pass)),
    )
  }

  for is_recent in [true, false] {
    earliers = before.by_amount(pairs.free_earlier().filter(at => (at < live_figures) == is_recent))
    for number, laters in after.by_amount(pairs.free_later()) {
      pairs.join_likeliest(
        earliers.get(number) else continue,
        laters,
        (from, to) => likeness(before, from, after, to, is_recent),
      )
    }
  }

  linked = before.by_amount(
    pairing.positions(live_figures).filter(at => not before.figure(at).links.is_empty())
  )
  List.filled_by<Origin>(after.spots.size, to => {
    if pairs.earlier_of[to] is some(from) { return :continued(before.spots[from]) }
    twins = linked.get(after.figure(to).numeral.amount) else return :new
    scored =
      twins.filter_map(from => likeness(before, from, after, to, false).map(score => (score, from)))
    (_, from) = scored.max_by(pair => pair.0) else return :new
    :copied(before.spots[from])
  })
}
