// Plays a surveyor whose tally has a row for each shift, and compares each link and verdict with a
// model that adds up the rows by itself.
import random
import ./book
import ./catalog { Catalog }
import ./descriptions { describe }
import ./given { Given }
import ./helpers { expect_steady, file_of, full_listing, verdicts }
import ./ledger { Ledger }

// A day, a hold and a cargo, each of which may be left out.
type Picks = [Bool?; 3]

// Its bags are odd and from 101 up, and its labels are spelled in one of two ways.
data Line { picks: Picks, size: u8, is_respelled: Bool }

fn Line.bags(self) -> Int { 101 + 2 * Int(@size) }

fn Line.is_in(self, group: Picks) -> Bool {
  [0, 1, 2].all(at => group[at] is none or group[at] == @picks[at])
}

// What each column has for false and true, how that's respelled, and how the report mentions it.
const written: List<List<Text>> = [
  ["06/01/2027", "07/01/2027", "2027-01-06", "7 JAN 2027", "6 January", "January 7th"],
  ["1", "2", "1", "2", "hold 1", "No. 2 hold"],
  ["Rice", "Soya meal", "RICE", "soya  Meal", "the rice", "the soya"],
]

fn words_for(picks: Picks, offset: Int) -> List<Text> {
  [0, 1, 2].map(at => {
    picks[at].map(pick => written[at][offset + if pick { 1 } else { 0 }]) else ""
  })
}

// Each row has its own ticket, so none is taken for a total.
fn ticketed_sheet(lines: [Line]) -> Given {
  var text = "Date,Hold,Cargo,Ticket,Bags\n"
  for at, line in lines {
    labels = words_for(line.picks, if line.is_respelled { 2 } else { 0 })
    text.add("{labels.join(",")},{at + 1},{line.bags()}\n")
  }

  file_of(text + "06/01/2027,1,Subtotal,,1\n06/01/2027,1,Rice,Total,1")
}

// Each blank that a line begins with means the nearest label above it.
fn typed_out(lines: [Line]) -> List<Line> {
  List.filled_by(lines.size, row => {
    var line = copy lines[row]
    for at in 0..3 {
      if lines[row].picks[at] is not none { break }
      line.picks[at] = lines[..row].filter_map(above => above.picks[at]).last()
    }

    line
  })
}

fn total_of(lines: [Line], group: Picks) -> Int? {
  own = typed_out(lines).filter(line => line.is_in(group))
  if own.is_empty() { none } else { own.sum(line => line.bags()) }
}

// Whether two rows agree in all of the columns that it has labels in.
fn is_group(lines: [Line], group: Picks) -> Bool {
  used = [0, 1, 2].filter(at => group[at] is not none)
  keys = typed_out(lines)
    .map(line => used.filter_map(at => line.picks[at]))
    .filter(key => key.size == used.size)
  not used.is_empty() and Set.of(keys).size < keys.size
}

fn sentence(group: Picks, number: Int) -> Text {
  "For {words_for(group, 4).filter(word => word != "").join(" of ")} we counted {number} bags."
}

// Returns the labels of a source, if it's a group.
fn picks_of(state: Ledger, source: book.Source) -> Picks? {
  if source is not :group(_, _, _) { return none }
  line = describe(Catalog.new(state.book), source, none).lower_ascii()
  pick = [("6/01|01-06", "07/01|7 jan"), ("hold 1", "hold 2"), ("rice", "soya")].map(
    ((no, yes)) => {
      if yes.split('|').any(word => line.contains(word)) { return some(true) }
      if no.split('|').any(word => line.contains(word)) { some(false) } else { none }
    }
  )

  [pick[0], pick[1], pick[2]]
}

const first_lines: List<Line> = [
  Line { picks: [false, false, false], size: 0, is_respelled: false },
  Line { picks: [true, false, true], size: 7, is_respelled: false },
  Line { picks: [true, true, true], size: 50, is_respelled: true },
]

test "a figure gets the group that it names if that gives it, and never one that it doesn't mention" (
  drawn: [Line; 4],
  meant: Picks,
  misread: Picks,
) {
  lines = first_lines + drawn
  number = total_of(lines, each(meant, misread)) else return
  other = sentence(misread, total_of(lines, misread) else 3)
  var state = Ledger.new()
  if each(false, true) { state.update(other, [ticketed_sheet(lines)]) }
  state.update("{other}\n\n{sentence(meant, number)}", [ticketed_sheet(lines)])
  found = state.sentences[1].figures[0].links.map(link => picks_of(state, link.source))
  for group in found.filter_map(picks => picks) {
    expect is_group(lines, group) and total_of(lines, group) == number
    expect [0, 1, 2].all(at => group[at] is none or group[at] == meant[at])
  }

  if is_group(lines, meant) and total_of(lines, meant) == number { expect found == [some(meant)] }
}

type Step =
  | add(Line)
  | delete(which: u8)
  | correct(which: u8, Line)
  | shuffle(seed: u64)
  | quote(Picks)
  | retype(which: u8)

data Job { lines: List<Line>, quotes: List<(Picks, Int)> = [] }

fn Job.apply(edit self, step: Step) {
  match step {
    :add(line) => @lines.push(line)
    :delete(which) => if @lines.size > 1 { _ = @lines.remove(Int(which) % @lines.size) }
    :correct(which, line) => @lines[Int(which) % @lines.size] = line
    :shuffle(seed) => {
      var rng = random.new(seed)
      rng.shuffle(edit @lines)
    }
    :quote(group) => if is_group(@lines, group) and @quotes.all(quote => quote.0 != group) {
      @quotes.push((group, total_of(@lines, group) else return))
    }
    :retype(which) => if edit @quotes.get(Int(which) % 4) is some(quote) {
      quote.1 = total_of(@lines, quote.0) else return
    }
  }
}

test "a group's figure is judged by the rows that have its labels now" (steps: [Step; 10]) {
  var job = Job { lines: first_lines }, state = Ledger.new()
  opening: List<Step> = [:quote([none, false, none]), :quote([true, none, true])]
  for step in opening + steps {
    job.apply(step)
    text = job.quotes.map(((group, number)) => sentence(group, number)).join("\n\n")
    state.update(text, [ticketed_sheet(job.lines)])
    all = verdicts(state)
    for at, (group, number) in job.quotes {
      found = all[at]
      truth = total_of(job.lines, group)
      expect found.readings.map(reading => reading?.digits.to_int()) == [truth]
      expect found.status.is_outdated == (truth != number)
    }

    expect_steady(edit state, text, [ticketed_sheet(job.lines)])
  }
}

// Blanks each label that a line begins with, for as long as it's the nearest one above.
fn merged(lines: [Line]) -> List<Line> {
  full = typed_out(lines)
  List.filled_by(lines.size, row => {
    var line = copy full[row]
    for at in 0..3 {
      if line.picks[at] != full[..row].filter_map(above => above.picks[at]).last() { break }
      line.picks[at] = none
    }

    // Blanking its date mustn't give it a hold that it didn't have.
    if typed_out(full[..row] + [line])[row] == full[row] { line } else { full[row] }
  })
}

table Foot   | labels: Str {
  unlabelled | ",,"
  sum        | ",,Sum"
  grand      | ",Total,"
  first      | "Total,,"
}

// It has no tickets, so a row may have no label of its own. None is as large as two others.
fn bare_sheet(lines: [Line], foot: Foot?, slip: Int) -> Given {
  var text = "Date,Hold,Cargo,Bags\n"
  for line in lines {
    text.add("{words_for(line.picks, 0).join(",")},{1000 + line.bags()}\n")
  }

  if foot is some(kind) {
    text.add("{kind.labels},{lines.sum(line => 1000 + line.bags()) + slip}")
  }

  file_of(text)
}

type Edit = change(Step) | merge | type_out | quote_row(which: u8) | quote_sum(Picks) | misadd

test "a sheet with blanks is listed just as if they were typed, whatever is done to it" (
  foot: Foot?,
  saves: [[Edit; 2]; 6],
) {
  var job = Job { lines: first_lines }, text = "", slip = 0
  var with_blanks = Ledger.new(), without = Ledger.new()
  opening: List<[Edit; 2]> = [[:quote_row(1), :quote_sum([none, false, none])]]
  for edits in opening + saves {
    for next in edits {
      full = typed_out(job.lines)
      match next {
        :change(step) => job.apply(step)
        :merge => job.lines = merged(job.lines)
        :type_out => job.lines = full
        :quote_row(which) => {
          line = full[Int(which) % full.size]
          text.add("{sentence(line.picks, 1000 + line.bags())}\n\n")
        }
        :quote_sum(group) => {
          own = full.filter(line => line.is_in(group))
          text.add("{sentence(group, own.sum(line => 1000 + line.bags()))}\n\n")
        }
        :misadd => slip += 1
      }
    }

    with_blanks.update(text, [bare_sheet(job.lines, foot, slip)])
    without.update(text, [bare_sheet(typed_out(job.lines), foot, slip)])
    expect full_listing(with_blanks) == full_listing(without)
    expect_steady(edit with_blanks, text, [bare_sheet(job.lines, foot, slip)])
  }
}
