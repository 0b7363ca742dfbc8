import ./style { Style }
import ./upgrades
import ./verdict { Link }

fn linked(text: Str) -> List<Sentence> {
  var sentences = report.parse(text, Set()).sentences
  for edit sentence in sentences {
    for edit figure in sentence.figures {
      figure.links.push(Link { source: :total(1, 1), style: Style {} })
    }
  }

  sentences
}

fn traced(live: [Sentence], deleted: [Sentence], later: report.Report) -> Map<Spot, Origin> {
  (saved, repeated) = (upgrades.saved_report(live, []), Set<sections.Cutting>())
  trace_origins(
    live + deleted,
    live.size,
    later.sentences,
    Sections.new(saved, deleted, repeated, later),
  )
}

// Writes each origin as sentence.figure, with + for a copy.
fn origins(earlier: Str, later: Str, deleted: Str = "") -> Text {
  traced(linked(earlier), linked(deleted), report.parse(later, Set()))
    .map((_, origin) => match origin {
      :continued(spot) => "{spot.sentence}.{spot.figure}"
      :copied(spot) => "+{spot.sentence}.{spot.figure}"
      :new => "new"
    })
    .join(" ")
}

test "sentences that move, or are wrapped differently" {
  expect origins("Rice was 5 t. Tea was 5 t.", "# Cargo\nTea was\n5 t.\n\nRice was 5 t.")
    == "1.0 0.0"
}

test "a sentence that's reworded, split or turned round" {
  earlier = "Hold 1 had 12 wet bags and 12 torn."
  expect origins(earlier, "We found 12 torn bags in hold 1. Another 12 were wet.") == "0.1 0.0"
  expect origins("There were 12 wet bags.", "Water had reached 12 of them.") == "0.0"
}

test "a corrected figure keeps its place, even if it now matches another" {
  expect origins("# Hold 1\nWet: 12\n# Hold 2\nWet: 13", "# Hold 1\nWet: 13\n# Hold 2\nWet: 13")
    == "0.0 1.0"
  expect origins("Net was 12.4 t.", "Net was 12,900 kg.") == "0.0"
}

test "a sentence about another hold is a new one" {
  expect origins(
    "Hold 1 had 12 wet bags.",
    each("Hold 2 had 12 wet bags.", "Hold 2 had 9 wet bags."),
  ) == "new"
  expect origins("# Hold 1\nWet: 12", "# Hold 1\nWet: 12\n# Hold 2\nWet: 12") == "0.0 new"
}

test "a sentence that's pasted back or copied is known, but a chance number isn't" {
  expect origins("", "# Summary\nThere were 12 wet bags.", deleted: "There were 12 wet bags.")
    == "0.0"
  expect origins("", "We took 12 samples.", deleted: "There were 12 wet bags.") == "new"
  expect origins("Net was 12.4 t.", "Net was 12.4 t.\n\nIn short, the net came to 12.4 t.")
    == "0.0 +0.0"
}

test "an unchanged sentence isn't about another row, though one of its names has been forgotten" {
  text = "Pier 4 and pier 5 had 16 wet bags."
  earlier = report.parse(text, Set.of(["pier 4", "pier 5"])).sentences
  expect traced(earlier, [], report.parse(text, Set.of(["pier 4"]))).values()
    == [:new, :continued(Spot { sentence: 0, figure: 0 })]
}
