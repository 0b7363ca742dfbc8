// Plays a surveyor who puts a title above a table, and notes beside its rows.
import server/scenarios { CommandResult, run_command, write_file }
import ./helpers { save, see_statuses, sheet_of, verdicts }
import ./ledger { Ledger }
import ./main { with_files }

// In each, the first row's name has 500 and the second's has 700.
table Layout | lines: Str                                       | first: Str        | second: Str {
  narrow     | "Hold,Bags / 1,500 / 2,700 / ,1200"              | "hold 1"          | "hold 2"
  wide       | "Hold,Shift,Bags,Wet / 1,Day,500, / 2,Day,700,4" | "hold 1"          | "hold 2"
  unfamiliar | "Cargo,Slack / Rice,500 / Tea,700"               | "the rice"        | "the tea"
  uncounted  | "Cargo,Slack / Salt,tbc / Oil, / Rice,500 / Tea,700" | "the rice"    | "the tea"
  in_words   | "Lot,Bags / AB4,none / AB5,500 / AB6,700"        | "lot AB5"         | "lot AB6"
  with_units | "Cargo,Slack,Swept / ,,kg / Rice,500,9 / Tea,700,8" | "the rice"     | "the tea"
  two_lines  | "Hold,Slack, / ,Top,Bottom / 1,500,9 / 2,700,8"  | "hold 1"          | "hold 2"
  paged      | "Cargo,Slack,A / Rice,500, / Cargo,Slack,A / Tea,700,8" | "the rice" | "the tea"
  cornerless | ",Bags,Torn / Rice,500,9 / Tea,700,8"            | "the rice"        | "the tea"
}

table Detail | key: Str      | value: Str {
  vessel     | "Vessel"      | "M.V. Star"
  port       | "Port"        | "Lagos"
  berth      | "Berth"       | "North"
  date       | "Date"        | "07/01/2027"
  clerk      | "Tally clerk" | "L. Smith"
  voyage     | "Voyage"      | "42"
}

data Title { first: Detail, more: [Detail?; 2], has_colons: Bool }

data Extras { titles: [Title?; 2], noted_row: u8?, has_third_note: Bool }

fn Title.line(self) -> Text {
  details = [@first] + @more.filter_map(detail => detail)
  details.map(detail => "{detail.key}{if @has_colons { ":" } else { "" }},{detail.value}").join(",")
}

fn Layout.text(self, extras: Extras) -> Text {
  var lines = @lines.split_text(" / ").map(line => copy line)
  if extras.noted_row is some(pick) {
    lines[lines.size - 1 - Int(pick) % 2].add(
      if extras.has_third_note { ",recounted,JS,see photo" } else { ",recounted,JS" }
    )
  }

  (extras.titles.filter_map(title => title?.line()) + lines).join("\n")
}

test "no title or note changes a verdict, whenever it comes or goes" (
  layout: Layout,
  versions: [Extras; 3],
) {
  separator = each(",", ";", "\t")
  text = """
    In {layout.first} we found 500. In {layout.second} we found 700.

    In {layout.first} we saw 700. After the recount, in all there were 1,200.
    """
  plain = Extras { titles: [none, none], noted_row: none, has_third_note: false }
  var with_extras = Ledger.new(), without = Ledger.new()
  for at, extras in versions {
    count = if at == 2 { "510" } else { "500" }
    (full, bare) = (layout.text(extras), layout.text(plain))
    save(edit with_extras, text, full.replace("500", count).replace(",", separator))
    save(edit without, text, bare.replace("500", count))
    expect verdicts(with_extras) == verdicts(without)
  }

  expect verdicts(without).map(found => found.status) == [:stale, :current, :unlinked, :stale]
}

fn header_of(lines: Str) -> Text {
  sheet_of(lines).columns.map(column => column.header).join(",")
}

test "a first row that has words for its numbers isn't the header" {
  row = each("Rice,none", "Rice,not yet counted", "Rice,300*", "BL-101,dry")
  expect header_of("Cargo,Slack / {row} / Tea,5") == "Cargo,Slack"
  header = each("Cargo,Bags", "Cargo,Loaded (t)")
  expect header_of("{header} / Rice,awaited / Tea,5") == header
}

test "a header may be of days, and a sheet may have none" {
  expect header_of("Vessel,MV Star,Port / Cargo,7 Jan,8 Jan / Rice,5,6") == "Cargo,7 Jan,8 Jan"
  expect header_of(each("Rice,20 / Tea,none / Oil,5", "MV Star / 1,500 / Signed,J Smith")) == ","
}

test "a line of packages or units under the header isn't the header" {
  (header, row) = each(("Hold,Loaded,Landed", "1,5,6"), ("Cargo,Loaded,Landed", "Rice,5,6"))
  expect header_of("{header} / {each(",bags,bags", ",bags,kg")} / {row}") == header
}

test "a title or two notes that are added to a sheet change no verdict" {
  text = "Hold 1 gave 500 bags.\n\nHold 1 gave 600 bags."
  (title, notes) = each(("Vessel:,MV Star\n", ""), ("", ",recounted,JS"))
  var ledger = Ledger.new()
  expect see_statuses(edit ledger, text, "Hold,Bags\n1,500\n2,600") == "current; unlinked"
  expect see_statuses(edit ledger, text, "{title}Hold,Bags\n1,510\n2,600{notes}")
    == "stale 510; unlinked"
}

test "lines such as Vessel and Port above the header are a title" with scenarios {
  with_files(() => {
    write_file(
      "r.md",
      """
        Hold 1 gave 703 bags.

        Hold 1 gave 1,157 bags.

        Hold 1 gave 642 bags by night.
        """,
    )

    write_file(
      "t.csv",
      """
        Vessel:,MV Star,Port:,Lagos,,
        Receiver,Delta Mills,Berth,North,,
        Hold,Shift,Bags,Wet,Torn,Net (t)
        1,Day,515,3,1,25.75
        1,Night,642,4,2,32.10
        2,Day,703,9,5,35.15
        """,
    )

    expect run_command("check r.md t.csv --all") == CommandResult {
      stdout: """
        Hold 1 gave 703 bags.
          r.md:1:13: no source: 703

        Hold 1 gave 1,157 bags.
          r.md:3:13: ok: 1,157
            t.csv (total of Bags for Hold 1) is 1,157

        Hold 1 gave 642 bags by night.
          r.md:5:13: ok: 642
            t.csv C5 (Hold 1, Night, Bags) is 642

        3 figures: 1 no source, 2 ok.

        """,
    }
  })
}
