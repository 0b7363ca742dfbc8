import server/scenarios { CommandResult, run_command }
import ./helpers { ledger_after, statuses }
import ./main { expect_listing, three_holds, with_files }

const tally = "Hold,Cargo,Bags,Wet,Net (kg)\n1,Rice,24874,12,1243700\n2,Maize,16370,4,818500"
const recounted = "Hold,Cargo,Bags,Wet,Net (kg)\n1,Rice,24870,13,1241950\n2,Maize,16370,4,818500"
const stale = "Hold 1 discharged 1,243.7 t."

fn after_recount(earlier: Str, later: Str) -> Text {
  statuses(ledger_after([(earlier, tally), (earlier, recounted), (later, recounted)]))
}

test "a slip has the same kind of unit, mentions its source, and isn't ruled out" {
  expect after_recount(stale, "The rice came to 1,224,000 kg.") == "stale 1,241,950 kg"
  expect after_recount(stale, "Hold 1 gave 1,224.0 m3, or 1,224.0.") == "unlinked; unlinked"
  expect after_recount(stale, "It came to 1,224.0 t.") == "unlinked"
  expect after_recount(stale, "Hold 2 had a net of 1,224.0 t.") == "unlinked"
  expect after_recount("# Hold 1\nNet was 1,243.7 t.", "# Hold 2\nThe net was 1,224.0 t.")
    == "unlinked"
  expect after_recount("Hold 1 had 12 wet bags.", "Hold 1 took 31 days.") == "unlinked"
  expect after_recount("Hold 1 gave 1,243,700.", "Hold 1 had 1,224 cartons.") == "unlinked"
}

test "of several, the nearest in value is taken, and then the first" {
  expect after_recount(stale, "Hold 1 took 1,300 t and gave 1,224,000 kg.")
    == "unlinked; stale 1,241,950 kg"
  expect after_recount(stale, "Hold 1 took 1,253.8 t and gave 1,233.6 t.")
    == "stale 1,242.0 t; unlinked"
}

test "two flagged figures don't take the same new one" {
  earlier = "Hold 1 had 24,874 bags, of which 12 bags were damaged."
  expect after_recount(earlier, "Hold 1 lost 31 bags out of 24,780 bags.")
    == "stale 13; stale 24,870"
  expect after_recount(earlier, "Hold 1 lost 31 bags.") == "stale 13"
}

test "nothing is guessed if the replacement quotes the source, or the figure wasn't flagged" {
  expect after_recount(stale, "Hold 1 gave 1,242.0 t. Hold 1 took 1,224.0 t.")
    == "current; unlinked"
  expect after_recount(stale, "Hold 1 gave 1,243.7 t of 1,224.0 t.") == "stale 1,242.0 t; unlinked"
  expect statuses(ledger_after([(stale, tally), ("Hold 1 took 1,224.0 t.", tally)])) == "unlinked"
}

test "a figure is flagged if it was at the last look, or would be now" {
  slip = "Hold 1 gave 1,224.0 t."
  expect statuses(ledger_after([(stale, tally), (slip, recounted)])) == "stale 1,242.0 t"
  expect statuses(ledger_after([(stale, tally), (stale, recounted), (slip, tally)]))
    == "stale 1,243.7 t"
  expect statuses(ledger_after([(stale, tally), (slip, "Hold,Net (kg)\n2,818500")])) == "vanished"
}

test "a figure that was there before isn't a slip" {
  expect after_recount("Hold 1 gave 1,243.7 t of 1,300 t.", "Hold 1 can take 1,300 t.")
    == "unlinked"
}

test "deleting the sentence ends its warning, whatever is written elsewhere" {
  other = "Hold 1 can take 1,300 t."
  expect after_recount("{stale} It rained.", "It rained. {other}") == "unlinked"
  expect after_recount(
    "Hold 1 had 12 wet bags. It rained.",
    "It rained. On the quay by hold 1, 31 wet bags lay in old pools.",
  ) == "unlinked"
  expect after_recount("{stale}\n# Notes", "# Notes\n{other}") == "unlinked"
  expect after_recount("{stale} Hold 1 is large.", "Hold 1 is large, taking 1,300 t.") == "unlinked"
  expect statuses(ledger_after([(stale, tally), ("", recounted), (other, recounted)])) == "unlinked"
}

test "a sentence may be split, merged, or moved as words are added" {
  expect after_recount(stale, "Hold 1 was emptied. It gave 1,224.0 t.") == "stale 1,242.0 t"
  expect after_recount(
    "{stale} The maize was found dry, at 818.5 t.",
    "Hold 1 gave 1,224.0 t, while the maize was found dry, at 818.5 t.",
  ) == "stale 1,242.0 t; current"
  expect after_recount("{stale} It rained.", "It rained. Hold 1 finally discharged 1,224.0 t.")
    == "stale 1,242.0 t"
}

test "each of two sentences about one source has its own replacement" {
  expect after_recount(
    "{stale} The rice weighed 1,243.7 t.",
    "Hold 1 finally discharged 1,242.0 t. The rice now weighs 1,224.0 t.",
  ) == "current; stale 1,242.0 t"
}

test "a slip in a table is corrected in its new header's unit" {
  expect after_recount("|Hold|Net (t)|\n|1|1,243.7|", "|Hold|Net (kg)|\n|1|1,224,000|")
    == "stale 1,241,950"
}

test "a flagged figure that mentions its source outlasts a change of its heading's hold" {
  text = "The rice had 12 wet bags."
  expect after_recount("# Hold 2\n{text}", "# Hold 3\n{text}") == "stale 13"
}

test "sentences that are reworded together are told apart by their names, even with no rows left" {
  earlier = "We saw that 1,243.7 t weighed in hold 1. The tally in hold 2 shows 818.5 t weighed."
  later = "The tally in hold 1 shows 1,224.0 t weighed. In hold 2, 1,240.0 t weighed."
  expect statuses(ledger_after([(earlier, tally), (later, "Place,Net (kg)")]))
    == "vanished; vanished"
  expect statuses(ledger_after([(earlier, tally), (later, recounted.replace("818500", "818000"))]))
    == "stale 1,242.0 t; stale 818.0 t"
}

test "a correction that's mistyped as its sentence is reworded is still stale" with scenarios {
  with_files(() => {
    (text, reweighed) =
      ("Hold 1 discharged 1,243.7 t.\n", three_holds.replace("1243700", "1241950"))
    expect_listing(text, three_holds, 0, """
      Hold 1 discharged 1,243.7 t.
        r.md:1:19: ok: 1,243.7 t
          t.csv F2 (Hold 1, Rice, Net weight (kg)) is 1243700

      1 figure: 1 ok.

      """)

    expect_listing(text, reweighed, 1, """
      Hold 1 discharged 1,243.7 t.
        r.md:1:19: stale: 1,243.7 t should be 1,242.0 t
          t.csv F2 (Hold 1, Rice, Net weight (kg)) is 1241950

      1 figure: 1 stale.

      """)

    expect_listing("Hold 1 finally discharged 1,224.0 t in 3 days.\n", reweighed, 1, """
      Hold 1 finally discharged 1,224.0 t in 3 days.
        r.md:1:27: stale: 1,224.0 t should be 1,242.0 t
          t.csv F2 (Hold 1, Rice, Net weight (kg)) is 1241950
        r.md:1:40: no source: 3

      2 figures: 1 no source, 1 stale.

      """)

    expect run_command("relink r.md t.csv --at 1:27").stdout.contains("no source: 1,224.0 t")
    expect run_command("check r.md t.csv") == CommandResult { stdout: "2 figures: 2 no source.\n" }
  })
}
