// Shows that the keys, and the passes that compare them, follow a sentence that hasn't changed.
part of lineage

spec fn keeps_numbers(numbers: Map<Text, Int>, before: Map<Text, Int>) -> Bool {
  every text, number in before { numbers.get(text) == number }
}

spec fn are_distinct(numbers: Map<Text, Int>) -> Bool {
  every text, number in numbers {
    number < numbers.size and every other, same in numbers { same != number or other == text }
  }
}

spec fn figures_before(sentences: [Sentence], count: Int) -> Int {
  claim result >= 0

  if 0 < count <= sentences.size {
    figures_before(sentences, count - 1) + sentences[count - 1].figures.size
  } else {
    0
  }
}

spec fn Version.is_keyed_by(self, numbers: Map<Text, Int>) -> Bool {
  @keys.size == @spots.size and every at, spot in @spots {
    @sentences.get(spot.sentence) is some(sentence)
      and spot.figure < sentence.figures.size
      and @keys[at].ordinal == spot.figure
      and numbers.get(sentence.text) == @keys[at].text
      and numbers.get(sentence.frame) == @keys[at].frame
      and numbers.get(sentence.heading) == @keys[at].heading
      and numbers.get(background_text(sentence.background, sentence.terms)) == @keys[at].background
  }
}

// Whether it has each live figure before this one, just once and in order.
spec fn Version.lists(self, live_count: Int, sentence: Int, figure: Int) -> Bool {
  (every at, spot in @spots {
    if spot.sentence < live_count {
      at == figures_before(@sentences, spot.sentence) + spot.figure
    }
  })
    and every spot: Spot {
      if spot.sentence < live_count
          and @sentences.get(spot.sentence) is some(found)
          and spot.figure < found.figures.size
          and (spot.sentence < sentence or spot.sentence == sentence and spot.figure < figure) {
        @spots.get(figures_before(@sentences, spot.sentence) + spot.figure) == spot
      }
    }
}

spec fn Keys.has_place_of(self, other: Keys) -> Bool {
  @frame == other.frame and @heading == other.heading and @ordinal == other.ordinal
}

spec fn pairs_only_places(pairs: Pairing, before: Version, after: Version) -> Bool {
  pairs.later_of.size == before.keys.size
    and pairs.earlier_of.size == after.keys.size
    and every to, partner in pairs.earlier_of {
      if partner is some(from) {
        before.keys.get(from) is some(keys) and keys.has_place_of(after.keys[to])
      }
    }
}

spec fn pairs_every_place(
  pairs: Pairing,
  before: Version,
  live_count: Int,
  after: Version,
) -> Bool {
  pairs.later_of.size == before.keys.size
    and pairs.earlier_of.size == after.keys.size
    and before.spots.size == before.keys.size
    and every to, keys in after.keys {
      every from, other in before.keys {
        if before.spots[from].sentence < live_count and other.has_place_of(keys) {
          pairs.earlier_of[to] is not none or pairs.later_of[from] is not none
        }
      }
    }
}

// Whether the first `count` figures go on from their partners.
spec fn records(
  origins: Map<Spot, Origin>,
  pairs: Pairing,
  before: Version,
  after: Version,
  count: Int,
) -> Bool {
  every to, spot in after.spots {
    if to < count and pairs.earlier_of.get(to) is some(some(from)) {
      origins.get(spot) is some(:continued(origin)) and before.spots.get(from) == origin
    }
  }
}

spec fn are_versions(
  before: Version,
  live_count: Int,
  after: Version,
  numbers: Map<Text, Int>,
) -> Bool {
  0 <= live_count <= before.sentences.size
    and before.is_keyed_by(numbers)
    and before.lists(live_count, before.sentences.size, 0)
    and after.is_keyed_by(numbers)
    and after.lists(after.sentences.size, after.sentences.size, 0)
}

proof fn unedited_goes_on(
  origins: Map<Spot, Origin>,
  pairs: Pairing,
  before: Version,
  live_count: Int,
  after: Version,
  numbers: Map<Text, Int>,
) {
  require are_versions(before, live_count, after, numbers),
    records(origins, pairs, before, after, after.spots.size)
  require pairs.earlier_of.size == after.spots.size
  require if after.keys.is_prefix_of(before.keys) {
    every at, partner in pairs.earlier_of { partner == at }
  }

  claim if is_unedited(before.sentences[..live_count], after.sentences) {
    every at in 0..live_count { goes_on(origins, before.sentences, at, after.sentences, at) }
  }

  if is_unedited(before.sentences[..live_count], after.sentences) {
    prove every at, keys in after.keys {
      before.spots.get(at) == after.spots[at] and before.keys.get(at) == keys
    }
  }
}

proof fn only_alike_goes_on(
  origins: Map<Spot, Origin>,
  pairs: Pairing,
  before: Version,
  live_count: Int,
  after: Version,
  numbers: Map<Text, Int>,
  from: Int,
) {
  require are_versions(before, live_count, after, numbers),
    records(origins, pairs, before, after, after.spots.size)
  require are_distinct(numbers), 0 <= from < live_count
  require pairs_only_places(pairs, before, after),
    pairs_every_place(pairs, before, live_count, after)
  claim every to in 0..after.sentences.size {
    if are_only_alike(before.sentences, from, after.sentences, to) {
      goes_on(origins, before.sentences, from, after.sentences, to)
    }
  }

  prove every at, spot in after.spots {
    if are_only_alike(before.sentences, from, after.sentences, spot.sentence)
        and spot.figure < before.sentences[from].figures.size {
      pairs.earlier_of[at] is some(partner)
        and before.spots[partner].sentence == from
        and before.spots[partner].figure == spot.figure
    }
  } by {
    twin = Spot { sentence: from, figure: spot.figure }
    twin_at = figures_before(before.sentences, from) + spot.figure
    prove before.spots.get(twin_at) == twin
    prove before.keys[twin_at].has_place_of(after.keys[at])
    prove if pairs.later_of[twin_at] is some(other) {
      pairs.earlier_of[other] == twin_at and after.spots[other] == spot and other == at
    }

    prove pairs.earlier_of[at] is not none
  }
}
