import random
import server/scenarios
import ./helpers { see_statuses }
import ./main { expect_listing, three_holds, with_files }
import ./verdict { Link }
import ./ledger { Ledger }

const counted = "We counted 24,874 bags, of which 12 were wet."

// Hold 1 has been recounted if `wet` isn't 12.
fn see_holds(edit state: Ledger, text: Str, wet: Int = 12, other_wet: Int = 4) -> Text {
  see_statuses(edit state, text, "Hold,Bags,Wet\n1,24874,{wet}\n2,16370,{other_wet}\n3,1605,5")
}

test "a small figure is a new one when its heading's hold is changed" {
  var ledger = Ledger.new()
  _ = see_holds(edit ledger, "# Hold 1\n{counted}")
  expect see_holds(edit ledger, "# Hold 2\n{counted}", wet: 13) == "current; unlinked"
  expect see_holds(edit ledger, "# Hold 1\n{counted}", wet: 13) == "current; stale 13"
}

test "a section may be copied with its heading, and given its hold in a later save" {
  var ledger = Ledger.new()
  for copies in 1..3 {
    _ = see_holds(edit ledger, "# Hold 1\n{counted}\n".repeat(copies))
  }

  second = counted.replace("24,874", each("24,874", "16,370"))
  expect see_holds(edit ledger, "# Hold 1\n{counted}\n# Hold 2\n{second}", wet: 13)
    == "current; stale 13; current; unlinked"
}

test "a copy doesn't take the links of a sentence that's reworded in the same save" {
  var ledger = Ledger.new()
  _ = see_holds(edit ledger, "# Hold 1\n{counted}")
  (reworded, expected) = each(
    (counted.replace("were", "were found"), "stale 13"),
    (counted.replace("12 were", "13 were found"), "current"),
  )
  text = "# Hold 1\n{reworded}\n# Hold 2\n{counted.replace("24,874", "16,370")}"
  expect see_holds(edit ledger, text, wet: 13) == "current; {expected}; current; unlinked"
}

test "a sentence that's cut, and pasted under another hold in a later save, keeps its links" {
  var ledger = Ledger.new()
  for text in ["# Hold 1\n{counted}", ""] { _ = see_holds(edit ledger, text) }
  expect see_holds(edit ledger, "# Hold 2\n{counted}", wet: 13) == "current; stale 13"
}

// The three holds' sections, in some order, each of which has a sentence or is empty.
data Layout { seed: u64, is_filled: [Bool; 3], has_topics: Bool }

fn Layout.holds(self) -> List<Int> {
  var holds: List<Int> = [1, 2, 3], rng = random.new(@seed)
  rng.shuffle(edit holds)
  holds
}

fn Layout.section(self, hold: Int, body: Str) -> Text {
  "# Hold {hold}\n{if @has_topics { "## Damage\n" } else { "" }}{body}\n"
}

const findings: List<Text> = [
  "We counted 24,874 bags, of which 12 were wet.",
  "Of the 16,370 bags, 4 were wet.",
  "Water had reached 5 wet bags.",
]

test "changing headings' holds does what changing them in the sentences would" (
  layout: Layout,
  new_holds: [u8; 3],
  is_recounted: Bool,
  is_twelve_twice: Bool,
) {
  var by_headings = Ledger.new(), by_sentences = Ledger.new()
  for is_changed in [false, true] {
    var headed = "", plain = ""
    for hold in layout.holds() {
      named = if is_changed { 1 + Int(new_holds[hold - 1]) % 4 } else { hold }
      is_filled = layout.is_filled[hold - 1]
      headed.add(layout.section(named, if is_filled { findings[hold - 1] } else { "All was dry." }))
      if is_filled { plain.add("In hold {named}: {findings[hold - 1]}\n\n") }
    }

    wet = if is_changed and is_recounted { 13 } else { 12 }
    other_wet = if is_changed and is_twelve_twice { 12 } else { 4 }
    expect see_holds(edit by_headings, headed, wet, other_wet)
      == see_holds(edit by_sentences, plain, wet, other_wet)
  }
}

fn links_of(state: Ledger, text: Str) -> List<List<Link>>? {
  state.sentences
    .first_where(sentence => sentence.text == text)?.figures
    .map(figure => figure.links)
}

test "sentences keep their links as they move among the holds, in one save or two" (
  layout: Layout,
  moves: List<(u8, u8, Bool)>,
  is_twelve_twice: Bool,
) {
  var ledger = Ledger.new()
  var homes: [Int?; 3] = [1, 2, 3]
  var steps = [homes] + List<[Int?; 3]>()
  for (which, hold, is_cut_first) in moves {
    homes[which % 3] = none
    if is_cut_first { steps.push(homes) }
    homes[which % 3] = 1 + Int(hold) % 3
    steps.push(homes)
  }

  var first_links = List<List<List<Link>>?>()
  for at, step in steps {
    text = layout.holds().map(hold => {
      present =
        findings.filter(finding => step[findings.find(finding) else panic("listed")] == hold)
      layout.section(hold, present.join("\n\n"))
    })

    _ = see_holds(
      edit ledger,
      text.join(""),
      other_wet: if at > 0 and is_twelve_twice { 12 } else { 4 },
    )
    links = findings.map(finding => links_of(ledger, finding))
    if at == 0 { first_links = links }
    for which, home in step {
      if home is not none { expect links[which] == first_links[which] }
    }
  }
}

test "a sentence keeps its links when it's moved to a new section, or its old one is removed" {
  var ledger = Ledger.new()
  _ = see_holds(edit ledger, "# Hold 1\n{counted}\n# Hold 2\nAll was dry.")
  text = each(
    "# Hold 2\nAll was dry. {counted}",
    "# Hold 3\n{counted}\n# Hold 1\n# Hold 2\nAll was dry.",
    "# Hold 1\n# Hold 2\n{counted.replace("We", "Here we")}",
    "# Hold 1\n# Hold 2\n# Summary\n{counted}",
  )
  expect see_holds(edit ledger, text, wet: 13) == "current; stale 13"
}

test "a figure whose sentence names its hold doesn't go with its heading" {
  var ledger = Ledger.new()
  _ = see_holds(edit ledger, "# Hold 2\nHold 1 had 12 wet bags.")
  expect see_holds(edit ledger, "# Hold 3\nHold 1 had 12 wet bags.", wet: 13) == "stale 13"
}

test "a heading that's added above an uncertain figure settles it" {
  var ledger = Ledger.new()
  expect see_holds(edit ledger, "12 bags were wet.", other_wet: 12) == "current?"
  expect see_holds(edit ledger, "# Hold 1\n12 bags were wet.", wet: 13, other_wet: 12) == "stale 13"
}

test "a link that a copy or a changed heading left behind isn't pasted under another hold" {
  (first, second) = ("# Hold 1\n{counted}\n", "# Hold 2\n{counted}\n")
  (texts, expected) = each<(List<Text>, Str)>(
    ([first + first, first, first + second], "current; current; unlinked; unlinked"),
    ([second, "", second], "current; unlinked"),
  )
  var ledger = Ledger.new(), found = see_holds(edit ledger, first)
  for text in texts { found = see_holds(edit ledger, text) }
  expect found == expected
}

test "a number that's new under one hold isn't one that has been deleted under another" {
  var ledger = Ledger.new()
  _ = see_holds(edit ledger, "# Hold 1\n12 bags were wet.\n# Hold 2")
  expect see_holds(edit ledger, "# Hold 1\n# Hold 2\nWe took 12 samples.") == "unlinked"
}

const first_section = "## Hold 1\n\nWe counted 24,874 bags, of which 12 were wet.\n"

test "a section that's copied under another hold doesn't keep the first one's cells"
    with scenarios {
  with_files(() => {
    expect_listing(first_section, three_holds, 0, """
      We counted 24,874 bags, of which 12 were wet.
        r.md:3:12: ok: 24,874
          t.csv C2 (Hold 1, Rice, Bags) is 24874
        r.md:3:34: ok: 12
          t.csv D2 (Hold 1, Rice, Wet) is 12

      2 figures: 2 ok.

      """)

    expect_listing(
      "{first_section}\n## Hold 2\n\nWe counted 16,370 bags, of which 12 were wet.\n",
      three_holds.replace(",12,", ",13,"),
      1,
      """
        We counted 24,874 bags, of which 12 were wet.
          r.md:3:12: ok: 24,874
            t.csv C2 (Hold 1, Rice, Bags) is 24874
          r.md:3:34: stale: 12 should be 13
            t.csv D2 (Hold 1, Rice, Wet) is 13

        We counted 16,370 bags, of which 12 were wet.
          r.md:7:12: ok: 16,370
            t.csv C3 (Hold 2, Maize, Bags) is 16370
          r.md:7:34: no source: 12

        4 figures: 1 no source, 2 ok, 1 stale.

        """,
    )
  })
}
