// Words the verdicts on a report's figures.
import printf
import ./amount { Amount }
import ./book { Source }
import ./catalog { Catalog }
import ./descriptions
import ./ledger { Ledger }
import ./report { Figure, Position, Sentence }
import ./units { Quantity }
import ./verdict { Status, Verdict }

// How many of an uncertain figure's sources are shown, of those that still agree with it.
const agreeing_shown = 3

pub data Finding {
  // Which of the ledger's sentences the figure is in.
  sentence: Size,
  position: Position,
  status: Status,
  is_uncertain: Bool,
  headline: Text,
  sources: List<Text>,
  // What it says about which sources. That stays the same when the figure or their rows move.
  gist: Text,
}

pub fn Finding.needs_attention(self) -> Bool { @status.is_outdated or @is_uncertain }

// Whether a finding gives the verdict on a figure, with each number that it should show instead.
pub spec fn Finding.reports(self, figure: Figure, found: Verdict) -> Bool {
  @position == figure.position
    and @status == found.status
    and @is_uncertain == found.is_uncertain
    and is_headline(@headline, figure, found)
    and if found.is_uncertain { has_readings(@sources, figure, found.readings) }
}

spec fn is_headline(text: [u8], figure: Figure, found: Verdict) -> Bool {
  typed = figure.spelling.text
  if found.is_uncertain {
    text.starts_with(
      if found.status is :current {
        "uncertain: {typed}"
      } else {
        "{found.status.label}, uncertain: {typed}"
      }
    )
  } else if found.status is :stale {
    found.readings is [some(number)]
      and text == "stale: {typed} should be {figure.spelling.write(number)}"
  } else {
    text == "{found.status.label}: {typed}"
  }
}

spec fn has_readings(lines: [Text], figure: Figure, readings: [Amount?]) -> Bool {
  every reading in readings {
    if reading is some(number) and number != figure.numeral.amount {
      any line in lines {
        line.ends_with(", which gives {figure.spelling.write(number)}")
      }
    }
  }
}

fn headline(figure: Figure, found: Verdict) -> Text {
  claim if found.is_uncertain or found.status is not :stale or found.readings is [some(_)] {
    is_headline(result, figure, found)
  }

  typed = figure.spelling.text
  label = found.status.label
  corrections = Set.of(found.readings.filter_map(reading => reading))
    .map(number => figure.spelling.write(number))
  text = if found.status is :stale { "{typed} should be {corrections.join(" or ")}" } else { typed }
  if not found.is_uncertain { return "{label}: {text}" }
  count = "{figure.links.size} equally likely sources"
  if found.status is :current {
    "uncertain: {text} ({count})"
  } else {
    "{label}, uncertain: {text} ({count})"
  }
}

fn source_lines(
  figure: Figure,
  found: Verdict,
  catalog: Catalog,
  values: Map<Source, Quantity>,
) -> List<Text> {
  require found.readings.size == figure.links.size
  claim if found.is_uncertain { has_readings(result, figure, found.readings) }

  var sources = List<Text>(), agreeing = 0
  for at, link in figure.links {
    agrees = found.readings[at] == figure.numeral.amount
    if agrees { agreeing += 1 }
    if agrees and agreeing > agreeing_shown { continue }
    var line = descriptions.describe(catalog, link.source, values.get(link.source))
    if found.readings[at] is some(number) {
      if found.is_uncertain and not agrees {
        line.add(", which gives {figure.spelling.write(number)}")
      }
    } else if values.has(link.source) {
      line.add(", which is now another kind of quantity")
    }

    sources.push(line)
  }

  if agreeing > agreeing_shown {
    sources.push("and {agreeing - agreeing_shown} more that agree")
  }

  sources
}

fn finding_on(
  figure: Figure,
  sentence: Size,
  catalog: Catalog,
  values: Map<Source, Quantity>,
) -> Finding {
  claim result.is_on(figure, sentence, values)

  found = verdict.judge(figure.numeral.amount, figure.links, values)
  readings = found.readings.map(reading => reading?.format() else "")
  Finding {
    sentence,
    position: figure.position,
    status: found.status,
    is_uncertain: found.is_uncertain,
    headline: headline(figure, found),
    sources: source_lines(figure, found, catalog, values),
    gist: "{figure.spelling.text} {figure.links.map(link => link.source)} {readings}",
  }
}

pub spec fn Finding.is_on(
  self,
  figure: Figure,
  sentence: Int,
  values: Map<Source, Quantity>,
) -> Bool {
  opaque
  @sentence == sentence
    and @reports(figure, verdict.judge(figure.numeral.amount, figure.links, values))
}

spec fn covers(all: [Finding], sentences: [Sentence], values: Map<Source, Quantity>) -> Bool {
  every at, sentence in sentences {
    every figure in sentence.figures {
      any finding in all { finding.is_on(figure, at, values) }
    }
  }
}

spec fn are_founded(all: [Finding], sentences: [Sentence], values: Map<Source, Quantity>) -> Bool {
  every finding in all {
    any at, sentence in sentences {
      any figure in sentence.figures { finding.is_on(figure, at, values) }
    }
  }
}

// Returns a finding for every figure, in the report's order.
pub fn findings(ledger: Ledger) -> List<Finding> {
  claim covers(result, ledger.sentences, ledger.book.values())
  claim are_founded(result, ledger.sentences, ledger.book.values())
  claim result.any(finding => finding.status.is_outdated) == has_outdated(ledger)

  (catalog, values) = (Catalog.new(ledger.book), ledger.book.values())
  var all = List<Finding>()
  for sentence_at, sentence in ledger.sentences {
    for at, figure in sentence.figures {
      invariant covers(all, ledger.sentences[..sentence_at], values)
      invariant are_founded(all, ledger.sentences, values)
      invariant every done in sentence.figures[..at] {
        any finding in all { finding.is_on(done, sentence_at, values) }
      }

      all.push(finding_on(figure, sentence_at, catalog, values))
    }
  }

  all
}

// The files' text may have a terminal's escapes in it.
pub fn safe_line(text: Str) -> Text {
  claim if not text.has('\n') and not text.chars.remaining().any(c => c.is_unsafe_to_print()) {
    result == text + "\n"
  }

  printf.replace_control_chars(text.replace("\n", " ")) + "\n"
}

pub fn headline_line(report_name: Str, finding: Finding) -> Text {
  // The claims about the listing call this too, so they wouldn't notice if it left something out.
  claim result == safe_line(
    "  {report_name}:{finding.position.line}:{finding.position.column}: {finding.headline}"
  )

  Position { line, column } = finding.position
  safe_line("  {report_name}:{line}:{column}: {finding.headline}")
}

pub fn source_line(source: Str) -> Text {
  claim result == safe_line("    {source}")

  safe_line("    " + source)
}

pub spec fn has_line(text: [u8], line: [u8]) -> Bool {
  opaque
  text.contains(line)
}

pub proof fn keeps_line(text: [u8], more: [u8], line: [u8]) {
  about has_line(text + more, line)
  claim if has_line(text, line) or more == line { has_line(text + more, line) }
}

// Whether a text has a finding's sentence, its headline and all of its sources.
pub spec fn shows(text: [u8], ledger: Ledger, report_name: Str, finding: Finding) -> Bool {
  ledger.sentences.get(finding.sentence) is some(sentence)
    and has_line(text, safe_line(sentence.text))
    and has_line(text, headline_line(report_name, finding))
    and every source in finding.sources { has_line(text, source_line(source)) }
}

// Lists findings under their sentences, with a blank line after each sentence's.
pub fn write(ledger: Ledger, report_name: Str, shown: [Finding]) -> Text {
  claim every finding in shown { shows(result, ledger, report_name, finding) }

  var text = ""
  for at, finding in shown {
    if at == 0 or shown[at - 1].sentence != finding.sentence {
      text.add(safe_line(ledger.sentences[finding.sentence].text))
    }

    text.add(headline_line(report_name, finding))
    for source_at, source in finding.sources {
      invariant every done in shown[..at] { shows(text, ledger, report_name, done) }
      invariant has_line(text, safe_line(ledger.sentences[finding.sentence].text))
      invariant has_line(text, headline_line(report_name, finding))
      invariant every done in finding.sources[..source_at] { has_line(text, source_line(done)) }

      text.add(source_line(source))
    }

    if shown.get(at + 1)?.sentence != finding.sentence { text.add("\n") }
  }

  text
}

// Whether a text lists every figure that's outdated or uncertain, with the verdict on it.
pub spec fn lists_warnings(text: [u8], ledger: Ledger, report_name: Str) -> Bool {
  opaque
  values = ledger.book.values()
  every at, sentence in ledger.sentences {
    every figure in sentence.figures {
      found = verdict.judge(figure.numeral.amount, figure.links, values)
      if found.status.is_outdated or found.is_uncertain {
        any finding: Finding {
          finding.is_on(figure, at, values) and shows(text, ledger, report_name, finding)
        }
      }
    }
  }
}

pub spec fn has_outdated(ledger: Ledger) -> Bool {
  opaque
  values = ledger.book.values()
  any sentence in ledger.sentences {
    any figure in sentence.figures {
      verdict.judge(figure.numeral.amount, figure.links, values).status.is_outdated
    }
  }
}

// Writes the findings that are shown, the sheets that can't be read, and a summary of `all`.
pub fn page(
  ledger: Ledger,
  report_name: Str,
  all: [Finding],
  shown: [Finding],
  unread: [Text],
) -> Text {
  proved require covers(all, ledger.sentences, ledger.book.values())
  proved require every finding in all {
    if finding.needs_attention() { shown.has(finding) }
  }

  claim lists_warnings(result, ledger, report_name) and result != ""

  text = write(ledger, report_name, shown) + problems(unread) + summary(all)
  prove every finding in all {
    if finding.needs_attention() { shows(text, ledger, report_name, finding) }
  }

  text
}

pub fn problems(messages: [Text]) -> Text {
  messages.map(message => safe_line("Can't read {message}")).join("")
}

// Counts the findings, as in "3 figures: 1 ok, 2 stale (1 uncertain)."
pub fn summary(all: [Finding]) -> Text {
  counts = Status.all.filter_map(status => {
    count = all.count(finding => finding.status == status)
    if count > 0 { "{count.with_commas()} {status.label}" } else { none }
  })

  if counts.is_empty() { return "No figures.\n" }
  uncertain = all.count(finding => finding.is_uncertain)
  ending = if uncertain > 0 { " ({uncertain.with_commas()} uncertain)" } else { "" }
  "{all.size.with_noun("figure", "figures")}: {counts.join(", ")}{ending}.\n"
}
