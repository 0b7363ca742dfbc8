// Recognizes a report's figures after their sentences have been moved, reworded or corrected.
import ./amount { Amount }
import ./pairing { Pairing, overlap }
import ./report { Figure, Sentence }
import ./sections { Sections }
import ./terms

part proofs/lineage

// A figure's place in a list of sentences.
pub data Spot { sentence: Size, figure: Size }

// A figure may go on from an earlier one, or be a copy of one.
pub type Origin = continued(Spot) | copied(Spot) | new

// What has to be equal for two figures to be in the same place. Each Int stands for a text.
data Keys { text: Int, frame: Int, heading: Int, background: Int, ordinal: Size }

type Version { sentences: [Sentence], spots: List<Spot> = [], keys: List<Keys> = [] }

fn number_of(text: Str, edit numbers: Map<Text, Int>) -> Int {
  claim numbers.get(text) == result and keeps_numbers(numbers, old numbers)
  claim if are_distinct(old numbers) { are_distinct(numbers) }

  next = numbers.size
  numbers.get_or_insert(text, next)
}

// A sentence's own words are left out. If they weren't, one that follows another just like it would
// seem to be a correction of that one, as soon as it took its place.
fn background_text(background: Set<Text>, own: Set<Text>) -> Text {
  background.difference(own).keys().sorted().join(",")
}

// Deleted sentences come from `live_count` on, and only their linked figures matter.
fn Version.new(sentences: [Sentence], live_count: Size, edit numbers: Map<Text, Int>) -> Version {
  proved require are_distinct(numbers)
  claim identical(result.sentences, sentences)
  claim are_distinct(numbers) and keeps_numbers(numbers, old numbers)
  claim result.is_keyed_by(numbers) and result.lists(live_count, sentences.size, 0)

  var version = Version { sentences }
  for at, sentence in sentences {
    invariant version.is_keyed_by(numbers) and version.lists(live_count, at, 0)

    keys = Keys {
      text: number_of(sentence.text, edit numbers),
      frame: number_of(sentence.frame, edit numbers),
      heading: number_of(sentence.heading, edit numbers),
      background: number_of(background_text(sentence.background, sentence.terms), edit numbers),
      ordinal: 0,
    }

    for ordinal, figure in sentence.figures {
      invariant version.is_keyed_by(numbers) and version.lists(live_count, at, ordinal)
      invariant if at < live_count {
        version.spots.size == figures_before(sentences, at) + ordinal
      }

      if at >= live_count and figure.links.is_empty() { continue }
      version.spots.push(Spot { sentence: at, figure: ordinal })
      version.keys.push(Keys { ..keys, ordinal })
    }
  }

  version
}

fn Version.sentence(self, at: Size) -> read Sentence { @sentences[@spots[at].sentence] }
fn Version.figure(self, at: Size) -> read Figure { @sentence(at).figures[@spots[at].figure] }

fn Version.by_amount(self, positions: [Size]) -> Map<Amount, List<Size>> {
  pairing.group(positions, at => some(@figure(at).numeral.amount))
}

// The parts of its keys that a figure may have changed, from the safest guess to the boldest.
table Pass            | ignores_figures: Bool | ignores_background: Bool {
  untouched           | false                 | false
  corrected           | true                  | false
  moved               | false                 | true
  moved_and_corrected | true                  | true
}

fn Keys.under(self, pass: Pass) -> Keys {
  Keys {
    ..self,
    text: if pass.ignores_figures { 0 } else { @text },
    background: if pass.ignores_background { 0 } else { @background },
  }
}

// A number this long is unlikely to be typed twice by chance.
fn is_distinctive(number: Amount) -> Bool {
  number.digits.magnitude.decimal().size - number.trailing_zeros() >= 3
}

// Scores two figures that have the same number. One that was deleted or edited in this very save is
// `is_recent`, and needs no words in common. Returns none if they're about different things.
fn likeness(
  before: Version,
  from: Size,
  after: Version,
  to: Size,
  is_recent: Bool,
  is_moved: Bool = false,
) -> Int? {
  (old_sentence, new_sentence) = (before.sentence(from), after.sentence(to))
  (old_figure, new_figure) = (before.figure(from), after.figure(to))
  is_same_text = before.keys[from].text == after.keys[to].text
  clause = if old_figure.terms == new_figure.terms {
    100
  } else {
    overlap(old_figure.terms, new_figure.terms)
  }

  sentence = if is_same_text { 100 } else { overlap(old_sentence.terms, new_sentence.terms) }
  if not is_distinctive(new_figure.numeral.amount) {
    if not is_same_text and terms.contradict(old_figure.terms, new_sentence.terms) { return none }
    if not (is_recent or is_moved)
        and (clause < 50
          or sentence == 0
          or terms.contradict(old_sentence.background, new_sentence.background)) {
      return none
    }
  } else if not is_recent and sentence == 0 {
    return none
  }

  unit = if old_figure.numeral.unit == new_figure.numeral.unit { 100 } else { 0 }
  shared = old_figure.terms.count(term => terms.is_descriptive(term) and new_figure.terms.has(term))
  surroundings = 2 * sentence + overlap(old_sentence.background, new_sentence.background)
  4 * (unit + clause + 100 * shared) + surroundings
}

// Whether a figure of the last save can't be a later one, because of the holds that they're under.
// A small number goes with its heading's hold, unless its sentence is moved with some of its words.
fn is_kept_apart(before: Version, from: Size, after: Version, to: Size, layout: Sections) -> Bool {
  (earlier, later) = (before.spots[from].sentence, after.spots[to].sentence)
  match layout.shift(earlier, later) {
    :stayed => return false
    :copied => return true
    :renumbered => {}
    :moved => if before.keys[from].text == after.keys[to].text
        or before.sentence(from).terms.has_any(after.sentence(to).terms) {
      return false
    }
  }

  not is_distinctive(after.figure(to).numeral.amount)
    and layout.contradict(earlier, before.figure(from).terms, later)
}

// A deleted sentence is only known by its keys if it's back untouched.
fn Version.keys_under(self, pass: Pass, live_count: Size) -> List<Keys?> {
  require @keys.size == @spots.size
  claim result.size == @spots.size
  claim every at, keys in result {
    if @spots[at].sentence < live_count or pass is :untouched {
      keys == @keys[at].under(pass)
    } else {
      keys is none
    }
  }

  List.filled_by<Keys?>(@spots.size, at => {
    if @spots[at].sentence < live_count or pass is :untouched {
      @keys[at].under(pass)
    } else {
      none
    }
  })
}

// Pairs the figures whose sentences have the same words around them.
fn pair_by_keys(before: Version, live_count: Size, after: Version) -> Pairing {
  require before.keys.size == before.spots.size, after.keys.size == after.spots.size
  proved require every spot in after.spots { spot.sentence < after.sentences.size }
  claim pairs_only_places(result, before, after)
    and pairs_every_place(result, before, live_count, after)
  claim if after.keys.is_prefix_of(before.keys) {
    every at, partner in result.earlier_of { partner == at }
  }

  var pairs = Pairing.new(before.spots.size, after.spots.size)
  for done, pass in Pass.all {
    invariant if done == 0 {
      pairs.earlier_of.all(partner => partner is none)
        and pairs.later_of.all(partner => partner is none)
    }

    invariant if done > 0 and after.keys.is_prefix_of(before.keys) {
      every at, partner in pairs.earlier_of { partner == at }
    }

    pairs.join_equal(
      before.keys_under(pass, live_count),
      after.keys_under(pass, after.sentences.size),
    )
  }

  pairs
}

// Pairs what's left by its numbers, the figures that were there at the last save first.
fn pair_by_likeness(
  edit pairs: Pairing,
  before: Version,
  live_figures: Size,
  after: Version,
  layout: Sections,
) {
  claim pairs.extends(old pairs)

  for is_recent in [true, false] {
    earliers = before.by_amount(pairs.free_earlier().filter(at => (at < live_figures) == is_recent))
    for number, laters in after.by_amount(pairs.free_later()) {
      pairs.join_likeliest(earliers.get(number) else continue, laters, (from, to) => {
        if is_recent and is_kept_apart(before, from, after, to, layout) { return none }
        shift = layout.shift(before.spots[from].sentence, after.spots[to].sentence)
        likeness(before, from, after, to, is_recent, is_moved: shift is :moved)
      })
    }
  }
}

// Finds the figure that one with no partner is a copy of, among the `linked` ones by their numbers.
fn twin_of(before: Version, linked: Map<Amount, List<Size>>, after: Version, to: Size) -> Spot? {
  twins = try linked.get(after.figure(to).numeral.amount)
  scored =
    twins.filter_map(from => likeness(before, from, after, to, false).map(score => (score, from)))
  (_, from) = try scored.max_by(pair => pair.0)
  before.spots[from]
}

// Whether the report has the sentences that it had, in the same order and surroundings.
pub spec fn is_unedited(live: [Sentence], later: [Sentence]) -> Bool {
  live.size == later.size and every at, sentence in later {
    is_alike(live[at], sentence)
      and live[at].text == sentence.text
      and identical(live[at].terms, sentence.terms)
      and identical(live[at].background, sentence.background)
      and live[at].figures.size == sentence.figures.size
  }
}

// Whether two sentences have the same headings, and the same words apart from their figures.
pub spec fn is_alike(first: Sentence, second: Sentence) -> Bool {
  first.frame == second.frame and first.heading == second.heading
}

// Whether the two are alike, and no other sentence of either list is like them.
pub spec fn are_only_alike(earlier: [Sentence], from: Int, later: [Sentence], to: Int) -> Bool {
  0 <= from < earlier.size
    and 0 <= to < later.size
    and (every at, sentence in earlier { is_alike(sentence, later[to]) == (at == from) })
    and every at, sentence in later { is_alike(sentence, later[to]) == (at == to) }
}

// Whether each figure that both sentences have goes on from the one in its place.
pub spec fn goes_on(
  origins: Map<Spot, Origin>,
  earlier: [Sentence],
  from: Int,
  later: [Sentence],
  to: Int,
) -> Bool {
  every spot: Spot {
    if spot.sentence == to
        and spot.figure < later[to].figures.size
        and spot.figure < earlier[from].figures.size {
      origins.get(spot) is some(:continued(origin))
        and origin.sentence == from
        and origin.figure == spot.figure
    }
  }
}

// Returns the origin of each figure in `later`, in order. The sentences of `earlier` from
// `live_count` on were deleted before now, and may have been pasted back.
pub fn trace_origins(
  earlier: [Sentence],
  live_count: Size,
  later: [Sentence],
  layout: Sections,
) -> Map<Spot, Origin> {
  require live_count <= earlier.size

  // If only the sheets have changed, every figure is the one that it was.
  claim if is_unedited(earlier[..live_count], later) {
    every at in 0..later.size { goes_on(result, earlier, at, later, at) }
  }

  // A sentence that can't be mistaken is followed, wherever it moves and whatever else is edited.
  claim every from in 0..live_count {
    every to in 0..later.size {
      if are_only_alike(earlier, from, later, to) { goes_on(result, earlier, from, later, to) }
    }
  }

  var numbers = Map<Text, Int>()
  before = Version.new(earlier, live_count, edit numbers)
  after = Version.new(later, later.size, edit numbers)
  live_figures = before.spots.partition_point(spot => spot.sentence < live_count)
  var pairs = pair_by_keys(before, live_count, after)
  spec keyed = pairs
  pair_by_likeness(edit pairs, before, live_figures, after, layout)
  linked = before.by_amount(
    pairing.positions(live_figures).filter(at => not before.figure(at).links.is_empty())
  )

  var origins = Map<Spot, Origin>()
  for to, spot in after.spots {
    invariant records(origins, pairs, before, after, to)

    origins[spot] = if pairs.earlier_of[to] is some(from) {
      :continued(before.spots[from])
    } else if twin_of(before, linked, after, to) is some(twin) {
      :copied(twin)
    } else {
      :new
    }
  }

  prove before.is_keyed_by(numbers) and records(origins, keyed, before, after, after.spots.size)
  proof unedited_goes_on(origins, keyed, before, live_count, after, numbers)
  prove every from in 0..live_count {
    every to in 0..later.size {
      if are_only_alike(earlier, from, later, to) { goes_on(origins, earlier, from, later, to) }
    }
  } by {
    only_alike_goes_on(origins, keyed, before, live_count, after, numbers, from)
  }

  origins
}
