import server/scenarios { CommandResult, run_command, write_file }
import ./helpers { see_statuses }
import ./ledger { Ledger }
import ./main { expect_listing, three_holds, with_files }

test "a figure isn't linked to another column than the one that it names" with scenarios {
  with_files(() => {
    expect_listing("Hold 2 had 9 wet bags.\n\nIn all 47 bags were wet.\n", three_holds, 0, """
      Hold 2 had 9 wet bags.
        r.md:1:12: no source: 9

      In all 47 bags were wet.
        r.md:3:8: no source: 47

      2 figures: 2 no source.

      """)

    expect_listing(
      "Hold 2 had 9 wet bags.\n\nIn all 47 bags were wet.\n",
      three_holds.replace("4,9,", "9,14,"),
      0,
      """
        Hold 2 had 9 wet bags.
          r.md:1:12: ok: 9
            t.csv D3 (Hold 2, Maize, Wet) is 9

        In all 47 bags were wet.
          r.md:3:8: no source: 47

        2 figures: 1 no source, 1 ok.

        """,
    )
  })
}

test "a word that two headers share names neither column" with scenarios {
  with_files(() => {
    expect_listing(
      "Hold 2 had 9 wet bags.\n\nHold 1 had 31 torn bags.\n",
      "Hold,Wet bags,Torn bags\n1,12,31\n2,4,9\n",
      0,
      """
        Hold 2 had 9 wet bags.
          r.md:1:12: no source: 9

        Hold 1 had 31 torn bags.
          r.md:3:12: ok: 31
            t.csv C2 (Hold 1, Torn bags) is 31

        2 figures: 1 no source, 1 ok.

        """,
    )
  })
}

test "a figure isn't linked to another row than the one that it names" with scenarios {
  with_files(() => {
    expect_listing("The maize had 12 wet bags.\n", three_holds, 0, """
      The maize had 12 wet bags.
        r.md:1:15: no source: 12

      1 figure: 1 no source.

      """)
  })
}

test "a container number is one name, however it's written" with scenarios {
  with_files(() => {
    expect_listing(
      "Container MSKU 123456-7 had 14 damaged cartons.\n\nContainer MSKU 123456/7 held 1,150 cartons.\n",
      "Container,Cartons,Damaged\nMSKU1234567,1200,14\nTGHU7654321,1150,14\n",
      0,
      """
        Container MSKU 123456-7 had 14 damaged cartons.
          r.md:1:29: ok: 14
            t.csv C2 (MSKU1234567, Damaged) is 14

        Container MSKU 123456/7 held 1,150 cartons.
          r.md:3:30: no source: 1,150

        2 figures: 1 no source, 1 ok.

        """,
    )
  })
}

test "a heading rules out other rows, but not a total or a row that's mentioned" with scenarios {
  with_files(() => {
    expect_listing(
      "## Hold 2\n\n### Damage\n\nThere were 31 torn bags. The coffee had 5 wet bags.\n\nHold 1 was opened next. It had 12 wet bags.\n\nIn all, 47 bags were torn.\n",
      three_holds,
      0,
      """
        There were 31 torn bags.
          r.md:5:12: no source: 31

        The coffee had 5 wet bags.
          r.md:5:41: ok: 5
            t.csv D4 (Hold 3, Coffee, Wet) is 5

        It had 12 wet bags.
          r.md:7:32: ok: 12
            t.csv D2 (Hold 1, Rice, Wet) is 12

        In all, 47 bags were torn.
          r.md:9:9: ok: 47
            t.csv (total of Torn) is 47

        4 figures: 1 no source, 3 ok.

        """,
    )
  })
}

test "a name such as B5 keeps out another lot's row, and finds its own group" {
  lots = "Lot,Shift,Bags\nB5,Day,4210\n,Night,3980\nB6,Day,5120\n,Night,4890"
  (text, found) = each(
    ("Lot B5 gave 5,120 bags.", "unlinked"),
    ("## Lot B5\nIt gave 5,120 bags.", "unlinked"),
    ("Lot B6 gave 10,010 bags.", "current"),
  )
  var ledger = Ledger.new()
  expect see_statuses(edit ledger, text, lots) == found
}

test "a lot is known by a name such as B5, and a row of weights by its unit" with scenarios {
  with_files(() => {
    write_file(
      "r.md",
      """
        Lot B5 gave 5,120 bags.

        Lot B6 gave 10,010 bags.

        Lot B5 gave 3,980 bags by night.

        Hold 1 had 12 wet bags and gave 1,243.7 t.
        """,
    )

    write_file("t.csv", "Lot,Shift,Bags\nB5,Day,4210\n,Night,3980\nB6,Day,5120\n,Night,4890\n")
    write_file("u.csv", "Item,Hold 1,Hold 2\nWet bags,12,4\nNet weight (kg),1243700,818500\n")
    expect run_command("check r.md t.csv u.csv --all") == CommandResult {
      stdout: """
        Lot B5 gave 5,120 bags.
          r.md:1:13: no source: 5,120

        Lot B6 gave 10,010 bags.
          r.md:3:13: ok: 10,010
            t.csv (total of Bags for B6) is 10,010

        Lot B5 gave 3,980 bags by night.
          r.md:5:13: ok: 3,980
            t.csv C3 (B5, Night, Bags) is 3980

        Hold 1 had 12 wet bags and gave 1,243.7 t.
          r.md:7:12: ok: 12
            u.csv B2 (Wet bags, Hold 1) is 12
          r.md:7:33: ok: 1,243.7 t
            u.csv B3 (Net weight (kg), Hold 1) is 1243700

        5 figures: 1 no source, 4 ok.

        """,
    }
  })
}
