// Tells a sentence that has moved to another hold's section from one whose heading has changed.
import ./pairing { Pairing, group, overlap, positions }
import ./report { Report, Section, Sentence }
import ./terms

// How a later sentence has come to be under other subjects than an earlier one, if it has.
pub type Shift =
  | stayed
  | renumbered  // It's where it was, and its headings have changed.
  | moved
  | copied  // The earlier one has a successor in its own section.

// A deleted sentence's headings and text.
pub type Cutting = (Text, Text)

// A version of the report, with the section that each of its sentences is in.
type Side { report: read Report, section_of: List<Size> }

fn Side.new(version: Report) -> Side {
  var section_of = List<Size>()
  for at, section in version.outline {
    section_of.grow_by(section.entries.count(entry => entry.has_figures), at)
  }

  Side { report: version, section_of }
}

fn Side.subjects(self, section: Size) -> [Set<Text>] { @report.outline[section].subjects }

fn Side.title(self, section: Size) -> Text? { @report.outline[section].title() }

fn Side.body(self, section: Size) -> List<Text> {
  @report.outline[section].entries.filter(entry => not entry.is_heading).map(entry => entry.text)
}

fn Side.whole(self, section: Size) -> (Text, List<Text>)? { (try @title(section), @body(section)) }

fn Side.titled(self) -> List<Size> {
  positions(@report.outline.size).filter(at => not @subjects(at).is_empty())
}

// Counts the sentences that would have stayed in their sections.
fn agreement(pairs: Pairing, before: Side, after: Side) -> Int {
  positions(pairs.later_of.size).sum(from => {
    to = pairs.later_of[from] else return 0
    Set.of(before.body(from)).intersection(Set.of(after.body(to))).size
  })
}

// Sections are known by their titles, or by their order if they're as many as they were and that
// fits their text as well.
fn pair_sections(before: Side, after: Side) -> Pairing {
  var by_title = Pairing.new(before.report.outline.size, after.report.outline.size)
  var by_order = copy by_title
  by_title.join_in_order(at => before.whole(at), at => after.whole(at))
  by_title.join_in_order(at => before.title(at), at => after.title(at))
  (earliers, laters) = (before.titled(), after.titled())
  if earliers.size != laters.size { return by_title }

  for at, from in earliers { by_order.join(from, laters[at]) }
  is_order_better = agreement(by_order, before, after) >= agreement(by_title, before, after)
  if is_order_better { by_order } else { by_title }
}

// Returns how like a later sentence is to an earlier one, if it may be that one reworded.
fn likeness(earlier: Sentence, later: Sentence) -> Int? {
  shared = overlap(earlier.terms, later.terms)
  if earlier.frame == later.frame { 200 } else if shared > 50 { shared } else { none }
}

// Returns the sentences that are still in their own sections, as they were or reworded.
fn left_in_place(before: Side, after: Side, sections: Pairing) -> Set<Size> {
  (live, later) = (before.report.sentences[..], after.report.sentences[..])
  new_titles = positions(after.report.outline.size).map(at => after.title(at) else "")
  old_titles = positions(before.report.outline.size).map(at => {
    if sections.later_of[at] is some(heir) { new_titles[heir] } else { before.title(at) else "" }
  })

  earliers_under = group(positions(live.size), at => some(copy old_titles[before.section_of[at]]))
  laters_under = group(positions(later.size), at => some(copy new_titles[after.section_of[at]]))
  old_texts = Set.of(live.map(sentence => copy sentence.text))
  var found = Set<Size>(), pairs = Pairing.new(live.size, later.size)
  for title, laters in laters_under {
    earliers = earliers_under.get(title) else continue
    texts = Set.of(laters.map(at => copy later[at].text))
    found.extend(earliers.filter(at => texts.has(live[at].text)))
    pairs.join_likeliest(
      earliers.filter(at => not found.has(at)),
      laters.filter(at => not old_texts.has(later[at].text)),
      (from, to) => likeness(live[from], later[to]),
    )
  }

  found.extend(pairs.earlier_of.filter_map(from => from))
  found
}

// What a save has done to the report's sections. Earlier sentences are counted from the first live
// one to the last deleted one.
pub type Sections {
  before: Side,
  after: Side,
  deleted: [Sentence],
  repeated: read Set<Cutting>,
  pairs: Pairing,
  left_in_place: Set<Size>,
}

// `repeated` has the deleted sentences whose words have been in the report since.
pub fn Sections.new(
  earlier: Report,
  deleted: [Sentence],
  repeated: Set<Cutting>,
  later: Report,
) -> Sections {
  (before, after) = (Side.new(earlier), Side.new(later))
  pairs = pair_sections(before, after)
  left = if after.titled().is_empty() { Set<Size>() } else { left_in_place(before, after, pairs) }
  Sections { before, after, deleted, repeated, pairs, left_in_place: left }
}

pub fn Sections.earlier(self) -> read Report { @before.report }
pub fn Sections.later(self) -> read Report { @after.report }

pub fn Sections.shift(self, from: Size, to: Size) -> Shift {
  sentence = @after.report.sentences[to]
  live_count = @before.report.sentences.size
  if from >= live_count {
    cut = @deleted[from - live_count]
    if cut.subjects == sentence.subjects or cut.text != sentence.text { return :stayed }
    return if @repeated.has((cut.heading, cut.text)) { :copied } else { :moved }
  }

  section = @before.section_of[from]
  if @before.subjects(section) == sentence.subjects { return :stayed }
  is_same_section = if @pairs.later_of[section] is some(heir) {
    @after.subjects(heir) == sentence.subjects
  } else {
    @pairs.earlier_of[@after.section_of[to]] is none
  }

  if is_same_section { return :renumbered }
  if @left_in_place.has(from) and not sentence.subjects.is_empty() { :copied } else { :moved }
}

// Whether a live sentence's figure, with the terms `clause`, would now be about another hold, if
// the headings' names were in the sentences.
pub fn Sections.contradict(self, from: Size, clause: Set<Text>, to: Size) -> Bool {
  sentence = @after.report.sentences[to]
  earlier = @before.subjects(@before.section_of[from])
  lost = earlier.filter(subject => not sentence.subjects.has(subject))
  gained = sentence.subjects.filter(subject => not earlier.has(subject))
  terms.contradict(with_names(clause, lost), with_names(sentence.terms, gained))
}

fn with_names(take words: Set<Text>, subjects: [Set<Text>]) -> Set<Text> {
  for subject in subjects { words.add_all(subject) }
  words
}

// Returns the deleted sentences whose words have been in the report since. They were only copies,
// or lost a link to a new heading, so the same words under another hold aren't them being moved.
pub fn repeated(earlier: Set<Cutting>, deleted: [Sentence], live: [Sentence]) -> Set<Cutting> {
  texts = Set.of(live.map(sentence => copy sentence.text))
  cuttings = deleted.map<Cutting>(sentence => (sentence.heading, sentence.text))
  Set.of(cuttings.filter(cutting => earlier.has(cutting) or texts.has(cutting.1)))
}
