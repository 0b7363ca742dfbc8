// Finds the sentences that a save has put in another's place.
import ./amount { Amount }
import ./pairing { Pairing, overlap, positions }
import ./report { Entry, Report, Sentence }
import ./terms

// An entry of the outline, its section's title, and which of the report's sentences it is, if any.
data Line { entry: read Entry, title: Text, sentence: Size? }

fn lines_of(version: Report) -> List<Line> {
  var lines = List<Line>(), count = 0
  for section in version.outline {
    title = section.title() else ""
    for entry in section.entries {
      lines.push(Line { entry, title, sentence: if entry.has_figures { count } else { none } })
      if entry.has_figures { count += 1 }
    }
  }

  lines
}

// What lines are compared by. `labels` has its names, and the other terms that a source goes by.
data Gist { numbers: List<Amount>, labels: Set<Text>, terms: Set<Text> }

fn Line.gist(self, version: Report, labels: Set<Text>) -> Gist {
  (numbers, words): (List<Amount>, Set<Text>) = if @sentence is some(at) {
    sentence = version.sentences[at]
    (sentence.figures.map(figure => figure.numeral.amount), sentence.terms)
  } else {
    ([], terms.of(@entry.text))
  }

  Gist {
    numbers,
    labels: words.filter(term => labels.has(term) or terms.is_name(term)),
    terms: words,
  }
}

fn Gist.likeness(self, other: Gist) -> (Bool, Int, Int) {
  (@numbers == other.numbers, overlap(@labels, other.labels), overlap(@terms, other.terms))
}

fn pair_lines(before: [Line], after: [Line]) -> Pairing {
  var pairs = Pairing.new(before.size, after.size)
  pairs.join_in_order(
    at => some((copy before[at].entry.heading, copy before[at].entry.text)),
    at => some((copy after[at].entry.heading, copy after[at].entry.text)),
  )
  pairs.join_in_order(
    at => some((copy before[at].title, copy before[at].entry.text)),
    at => some((copy after[at].title, copy after[at].entry.text)),
  )
  pairs
}

// Returns the new lines that are beside the neighbours of the earlier ones in `start..end`.
fn in_place_of(pairs: Pairing, start: Size, end: Size) -> List<Size> {
  partners = pairs.earlier_of[..]
  first = if start > 0 and pairs.later_of[start - 1] is some(above) { above + 1 } else { 0 }
  last = if pairs.later_of.get(end) is some(some(below)) { below } else { partners.size }
  var found = Set<Size>()
  for at in first..partners.size {
    if partners[at] is not none { break }
    found.add(at)
  }

  for at in reverse 0..last {
    if partners[at] is not none { break }
    found.add(at)
  }

  found.keys().sorted()
}

// Shares out the lines that have replaced a run of others, each to the one that it's most like. One
// that gets none may have been merged, into a line that has its words from no other.
fn share_out(earliers: [Gist], laters: [Gist]) -> List<List<Size>> {
  owners = List.filled_by<Size>(laters.size, to => {
    positions(earliers.size)
        .max_by(from => (earliers[from].likeness(laters[to]), -(from - to).abs()))
      else panic("a run isn't empty")
  })

  List.filled_by<List<Size>>(earliers.size, from => {
    own = positions(laters.size).filter(to => owners[to] == from)
    if not own.is_empty() { return own }
    positions(laters.size).filter(to => {
      owner = earliers[owners[to]]
      earliers[from].terms.any(term => laters[to].terms.has(term) and not owner.terms.has(term))
    })
  })
}

// Returns where else a sentence may have gone: to one with its text, or to a new one that only adds
// a few words to its own.
fn elsewhere(sentence: Sentence, free: [Size], later: Report, old_texts: Set<Text>) -> List<Size> {
  same = free.filter(to => later.sentences[to].text == sentence.text)
  if not same.is_empty() { return same }
  free.filter(to => {
    other = later.sentences[to]
    other.terms.has_all(sentence.terms)
      and overlap(sentence.terms, other.terms) > 50
      and not old_texts.has(other.text)
  })
}

// Returns the later sentences that have replaced each of the `wanted` earlier ones. When several
// are reworded together, the terms among `labels` tell them apart better than their other words.
pub fn find(
  earlier: Report,
  later: Report,
  wanted: Set<Size>,
  labels: Set<Text>,
) -> Map<Size, List<Size>> {
  (before, after) = (lines_of(earlier), lines_of(later))
  pairs = pair_lines(before, after)
  free = pairs.free_later().filter_map(at => after[at].sentence)
  old_texts = Set.of(before.map(line => copy line.entry.text))
  var found = Map<Size, List<Size>>(), end = 0
  for start in pairs.free_earlier() {
    if start < end { continue }
    end = start + pairing.free_run(pairs.later_of[start..])
    run = before[start..end]
    if not run.any(line => line.sentence is some(at) and wanted.has(at)) { continue }

    // A sentence that has only come under another hold hasn't replaced any but itself.
    heirs = in_place_of(pairs, start, end)
      .map(at => after[at])
      .filter(line => line.entry.has_figures and not old_texts.has(line.entry.text))
    shares = share_out(
      run.map(line => line.gist(earlier, labels)),
      heirs.map(line => line.gist(later, labels)),
    )
    for at, share in shares {
      from = run[at].sentence else continue
      if not wanted.has(from) { continue }
      found[from] = if share.is_empty() {
        elsewhere(earlier.sentences[from], free, later, old_texts)
      } else {
        share.filter_map(heir => heirs[heir].sentence)
      }
    }
  }

  found
}
