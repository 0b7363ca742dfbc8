// Words the verdicts on a report's figures.
import printf
import ./catalog { Catalog }
import ./ledger { Ledger }
import ./report { Figure, Position }
import ./verdict { Status, Verdict }

// How many of an uncertain figure's sources are shown, of those that still agree with it.
const agreeing_shown = 3

pub data Finding {
  // Which of the ledger's sentences the figure is in.
  sentence: Size,
  position: Position,
  status: Status,
  is_uncertain: Bool,
  headline: Text,
  sources: List<Text>,
  // What it says about which sources. That stays the same when the figure or their rows move.
  gist: Text,
}

pub fn Finding.needs_attention(self) -> Bool { @status.is_outdated or @is_uncertain }

fn headline(figure: Figure, found: Verdict) -> Text {
  typed = figure.spelling.text
  label = found.status.label
  corrections = Set.of(found.readings.filter_map(reading => reading))
    .map(number => figure.spelling.write(number))
  text = if found.status is :stale { "{typed} should be {corrections.join(" or ")}" } else { typed }
  if not found.is_uncertain { return "{label}: {text}" }
  count = "{figure.links.size} equally likely sources"
  if found.status is :current {
    "uncertain: {text} ({count})"
  } else {
    "{label}, uncertain: {text} ({count})"
  }
}

// Returns a finding for every figure, in the report's order.
pub fn findings(ledger: Ledger) -> List<Finding> {
  (catalog, values) = (Catalog.new(ledger.book), ledger.book.values())
  var all = List<Finding>()
  for sentence_at, sentence in ledger.sentences {
    for figure in sentence.figures {
      found = verdict.judge(figure.numeral.amount, figure.links, values)
      var sources = List<Text>(), agreeing = 0
      for at, link in figure.links {
        agrees = found.readings[at] == figure.numeral.amount
        if agrees { agreeing += 1 }
        if agrees and agreeing > agreeing_shown { continue }
        var line = catalog.describe(link.source, values.get(link.source))
        if found.readings[at] is some(number) {
          if found.is_uncertain and not agrees {
            line.add(", which gives {figure.spelling.write(number)}")
          }
        } else if values.has(link.source) {
          line.add(", which is now another kind of quantity")
        }

        sources.push(line)
      }

      if agreeing > agreeing_shown {
        sources.push("and {agreeing - agreeing_shown} more that agree")
      }

      readings = found.readings.map(reading => reading?.format() else "")
      all.push(Finding {
        sentence: sentence_at,
        position: figure.position,
        status: found.status,
        is_uncertain: found.is_uncertain,
        headline: headline(figure, found),
        sources,
        gist: "{figure.spelling.text} {figure.links.map(link => link.source)} {readings}",
      })
    }
  }

  all
}

// The files' text may have a terminal's escapes in it.
pub fn safe_line(text: Str) -> Text { printf.replace_control_chars(text.replace("\n", " ")) + "\n" }

// Lists findings under their sentences, with a blank line after each sentence's.
pub fn write(ledger: Ledger, report_name: Str, shown: [Finding]) -> Text {
  var text = ""
  for group in shown.chunks_by(finding => finding.sentence) {
    text.add(safe_line(ledger.sentences[group[0].sentence].text))
    for finding in group {
      Position { line, column } = finding.position
      text.add(safe_line("  {report_name}:{line}:{column}: {finding.headline}"))
      for source in finding.sources { text.add(safe_line("    {source}")) }
    }

    text.add("\n")
  }

  text
}

pub fn problems(messages: [Text]) -> Text {
  messages.map(message => safe_line("Can't read {message}")).join("")
}

// Counts the findings, as in "3 figures: 1 ok, 2 stale (1 uncertain)."
pub fn summary(all: [Finding]) -> Text {
  counts = Status.all.filter_map(status => {
    count = all.count(finding => finding.status == status)
    if count > 0 { "{count.with_commas()} {status.label}" } else { none }
  })

  if counts.is_empty() { return "No figures.\n" }
  uncertain = all.count(finding => finding.is_uncertain)
  ending = if uncertain > 0 { " ({uncertain.with_commas()} uncertain)" } else { "" }
  "{all.size.with_noun("figure", "figures")}: {counts.join(", ")}{ending}.\n"
}
