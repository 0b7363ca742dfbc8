import ./helpers { ledger_after }

fn listed(text: Str, earlier: Str, later: Str) -> Text {
  state = ledger_after([(text, earlier), (text, later)])
  all = findings(state)
  write(state, "r.md", all.filter(finding => finding.needs_attention())) + summary(all)
}

test "outdated sentences are listed with the figures that they should show" {
  text = "We took 9 samples. Hold 1 gave\n12.4 t, with 3 wet. Hold 2 had 4 wet."
  expect listed(text, "Hold,Net (kg),Wet\n1,12437,3\n2,90,4", "Hold,Net (kg),Wet\n2,90,4\n1,12870,")
    == """
      Hold 1 gave 12.4 t, with 3 wet.
        r.md:2:1: stale: 12.4 t should be 12.9 t
          a.csv B3 (Hold 1, Net (kg)) is 12870
        r.md:2:14: source vanished: 3
          a.csv C3 (Hold 1, Wet) is empty

      4 figures: 1 no source, 1 ok, 1 stale, 1 source vanished.

      """
}

test "every source that disagrees is shown, however many agree" {
  earlier = "Hold,Wet\n1,7\n2,7\n3,7\n4,7\n5,7\n6,7\n7,7"
  expect listed("7 were wet.", earlier, "Hold,Wet\n1,7\n2,7\n3,7\n4,7\n5,7\n6,8") == """
    7 were wet.
      r.md:1:1: source vanished, uncertain: 7 (7 equally likely sources)
        a.csv B2 (Hold 1, Wet) is 7
        a.csv B3 (Hold 2, Wet) is 7
        a.csv B4 (Hold 3, Wet) is 7
        a.csv B7 (Hold 6, Wet) is 8, which gives 8
        a.csv (Hold 7, Wet) is gone
        and 2 more that agree

    1 figure: 1 source vanished (1 uncertain).

    """
}

test "an uncertain figure is marked, whatever its sources do" {
  (later, expected) = each(
    ("1,7\n2,7", ": uncertain: 7 (2"),
    ("1,7\n2,8", ": maybe stale, uncertain: 7 (2"),
    ("1,8\n2,8", ": stale, uncertain: 7 should be 8 (2"),
    ("1,8\n2,9", ": stale, uncertain: 7 should be 8 or 9 (2"),
  )
  expect listed("7 were wet.", "Hold,Wet\n1,7\n2,7", "Hold,Wet\n{later}").contains(expected)
}

test "a weight that becomes a volume has vanished" {
  expect listed("Rice: 5 t", "Cargo,Net\nRice,5 t\nTea,1 t", "Cargo,Net\nRice,5 m3\nTea,1 t")
    .contains("is 5 m3, which is now another kind of quantity")
}

test "a terminal's escapes aren't passed on" {
  expect not listed("\u{1b}[2J Wet: 7", "Cargo,Wet\n\u{1b}x,7\ny,1", "Cargo,Wet\ny,1")
    .contains("\u{1b}")
}
