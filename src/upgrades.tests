// Each file in test/old_links was saved by an older version of the program, and is named for what
// that version lacked.
import server/scenarios { run_command, write_file }
import ./helpers { file_of, statuses }
import ./ledger { Ledger }
import ./main { check_folder, with_files }

// This was saved for "MSKU 123456-7 had 14 damaged.", with a link to TGHU7654321.
const before_containers: [u8] = embed "../test/old_links/before_containers.links"

test "a saved link is kept until it's relinked, though it wouldn't be made now" with scenarios {
  with_files(() => {
    write_file("r.md.links", before_containers)
    write_file("t.csv", "Container,Damaged\nMSKU1234567,14\nTGHU7654321,15")
    write_file("r.md", "MSKU 123456-7 had 14 damaged.")
    for _ in 0..2 {
      expect run_command("check r.md t.csv").stdout.contains("14 should be 15")
    }

    expect run_command("relink r.md t.csv --at 1:19").stdout.contains("B2 (MSKU1234567, Damaged)")
  })
}

test "a saved link outlasts rewording and retyping" with scenarios {
  with_files(() => {
    write_file("r.md.links", before_containers)
    write_file("t.csv", "Container,Damaged\nMSKU1234567,3\nTGHU7654321,15")
    write_file("r.md", each("We saw 14 in MSKU 123456-7.", "MSKU 123456-7 had 16 damaged."))
    expect run_command("check r.md t.csv").stdout.contains(" should be 15")
  })
}

// This was saved before headings ruled rows out, or a row with no label could be a total. So the 12
// is linked to hold 1, and the 41,244 to the last row.
const before_headings: [u8] = embed "../test/old_links/before_headings.links"

test "links that were saved before headings counted are kept, and their sheet's total is known"
    with scenarios {
  with_files(() => {
    write_file("r.md.links", before_headings)
    write_file("t.csv", "Hold,Bags,Wet\n1,24870,13\n2,16370,4\n,41244,16\n")
    write_file("r.md", "# Hold 2\n12 were wet.\n# Totals\nIn all 41,244 bags.\n")
    listed = run_command("check r.md t.csv --all").stdout
    expect listed.contains("12 should be 13") and listed.contains("t.csv B4 (Bags) is 41244")

    write_file("r.md", "In all 41,240 bags were landed.")
    expect run_command("check r.md t.csv --all").stdout.contains("(total of Bags) is 41,240")
  })
}

test "a slip or a changed heading is seen in the first save after those links" with scenarios {
  with_files(() => {
    write_file("r.md.links", before_headings)
    write_file("t.csv", "Hold,Bags,Wet\n1,24874,13\n2,16370,4\n,41244,16\n")
    (section, expected) = each(
      ("# Hold 2\nIn hold 1, 31 were wet.", "stale: 31 should be 13"),
      ("# Hold 3\n12 were wet.", "no source: 12"),
    )
    write_file("r.md", "{section}\n# Totals\nIn all 41,244 bags.\n")
    expect run_command("check r.md t.csv --all").stdout.contains(expected)
  })
}

// This was saved before there were groups or dates. So the 1,605 and the 8,190 are linked to cells,
// and the 5,585 to nothing.
const before_groups: [u8] = embed "../test/old_links/before_groups.links"

test "links to cells are kept until they're relinked, and a figure with none gets a group"
    with scenarios {
  with_files(() => {
    write_file("r.md.links", before_groups)
    write_file(
      "t.csv",
      """
        Date,Hold,Bags
        06/01/2027,1,4210
        07/01/2027,1,3980
        Subtotal,1,8190
        07/01/2027,2,1605
        """,
    )

    write_file(
      "r.md",
      """
        ## 7 January
        Hold 2 gave 1,605 bags.

        The day came to 5,585 bags.
        ## Totals
        Hold 1 gave 8,190 bags.
        """,
    )

    listed = run_command("check r.md t.csv --all").stdout
    expect listed.contains("t.csv C5 (Date 07/01/2027, Hold 2, Bags) is 1605")
    expect listed.contains("t.csv (total of Bags for Date 07/01/2027) is 5,585")
    expect listed.contains("t.csv C4 (Subtotal, Hold 1, Bags) is 8190")
    expect run_command("relink r.md t.csv --at 6:13").stdout.contains("for Hold 1) is 8,190")
  })
}

// This was saved before labels were taken from above, and after the evening's row was deleted. So
// the 3,980 and the 315 are linked to rows with no hold, and the 10,010 to nothing.
const before_blank_labels: [u8] = embed "../test/old_links/before_blank_labels.links"

test "links to rows that had no hold are kept, even to one that had gone" with scenarios {
  with_files(() => {
    write_file("r.md.links", before_blank_labels)
    write_file(
      "r.md",
      """
        By night we had 3,980 bags.

        The evening gave 315 bags.

        In all 8,505 bags were landed.

        Hold 2 gave 10,010 bags.
        """,
    )

    (first, second) = each(("", ""), ("1", "2"))
    rows = "Hold,Shift,Bags\n2,Day,5120\n{second},Night,4890\n1,Day,4210\n{first},Night,3970\n"
    write_file("t.csv", "{rows},,18200")
    listed = run_command("check r.md t.csv --all").stdout
    expect listed.contains("3,980 should be 3,970\n    t.csv C5 (Hold 1, Night, Bags) is 3970")
    expect listed.contains("t.csv (Evening, Bags) is gone")
    expect listed.contains("t.csv (total of Bags) is 18,190")
    expect listed.contains("t.csv (total of Bags for Hold 2) is 10,010")

    write_file("t.csv", "{rows},Evening,315\n,,18200")
    expect run_command("check r.md t.csv --all").stdout
      .contains("C6 (Hold 1, Evening, Bags) is 315")
  })
}

// This was saved while "Vessel:, MV Star" was taken for the header, so the 700 is linked to hold 2.
const before_titles: [u8] = embed "../test/old_links/before_titles.links"

test "links that were saved under a title are kept under the header" with scenarios {
  with_files(() => {
    write_file("r.md.links", before_titles)
    write_file(
      "r.md",
      "Hold 1 gave 500 bags.\n\nHold 1 gave 700 bags.\n\nIn all 1,200 bags were landed.\n",
    )
    write_file("t.csv", "{each("Vessel:,MV Star,\n", "")}Hold,Bags,Wet\n2,720,4\n1,510,3\n")
    listed = run_command("check r.md t.csv").stdout
    expect listed.contains("500 should be 510") and listed.contains("700 should be 720")
    expect listed.contains("t.csv (total of Bags) is 1,230")
  })
}

// This was saved with the 5,120 linked to lot B6, the 10,010 to its subtotal's cell and the weight
// to a total of bags and kilograms. The 210.5 wasn't seen.
const before_subtotals: [u8] = embed "../test/old_links/before_subtotals.links"

test "links that wouldn't be made now are kept, and a saved sheet's subtotal is known"
    with scenarios {
  with_files(() => {
    write_file("r.md.links", before_subtotals)
    listed = check_folder([
      (
        "r.md",
        """
          ## Lot B5
          It gave 5,120 drums.
          ## Holds
          Hold 1 gave 4,210 bags/210.5 t.

          Hold 2 gave 10,010 bags.

          Hold 3 had 12 wet bags and gave 1,243.7 t.
          """,
      ),
      ("s/a.csv", "Lot,Drums\nB5,77\nB6,5125"),
      ("s/b.csv", "Hold,Bags,Net (t)\n1,4200,210.5\n2,5130,\n2,4890,\n,10015,"),
      ("s/c.csv", "Item,Hold 3\nWet bags,60\nNet (kg),1243700"),
    ]).stdout
    for number in ["5,125", "4,200", "10,015", "60", "1,243.8 t"] {
      expect listed.contains("should be {number}\n")
    }

    expect listed.contains("ok: 210.5 t") and listed.contains("b.csv B5 (Hold 2, Bags) is 10015")
    expect run_command("relink r.md s --at 8:33").stdout.contains("c.csv B3 (Net (kg), Hold 3)")
  })
}

// This was saved after a correction, so neither the subtotal nor the total with no label adds up.
const before_kinds_of_total: [u8] = embed "../test/old_links/before_kinds_of_total.links"

test "a total and a subtotal that were saved as flags are still left out" {
  var state = json.decode_saved<Ledger>(before_kinds_of_total)
  expect state.book.sheets[0].rows.map(row => row.bare_total)
    == [none, none, some(:of_hold), none, some(:of_sheet)]

  state.update("Hold 1 gave 8,190 bags.\n\nIn all 13,310 bags were landed.", [
    file_of("Hold,Bags / 1,4200 / 1,3980 / ,8190 / 2,5120 / ,13310", "t.csv"),
  ])
  expect statuses(state) == "stale 8,180; stale 13,300"
}
