import server/scenarios { run_command, write_file }
import ./helpers { load, save, see_statuses }
import ./ledger { Ledger }
import ./main { all_well, check_all, corrected_tally, sample_tally, with_files }

// Finds the one source that reads this.
fn Book.source_of(self, number: Str) -> Source {
  [source] =
    @values().filter((_, value) => value.amount.format() == number).keys() else panic("one source")
  source
}

fn Book.reading(self, source: Source) -> Text? { @values().get(source)?.amount.format() }

// The ids that links can have. The place that a row has left stands for that row.
fn Book.row_ids(self) -> Set<Int> {
  Set.of(@sheets.flat_map(one => one.rows.map(row => row.linked_id())))
}

const tally = "Hold,Net,Wet\n1,500,2\n2,600,3\n3,700,4"

test "a cell and a total keep their ids through moves and corrections" {
  var book = Book.new()
  load(edit book, [("a.csv", tally)])
  (cell, total) = (book.source_of("600"), book.source_of("9"))
  load(edit book, [("a.csv", "Wet,Hold,Net\n1,4,600\n5,2,650\n2,1,500")])
  expect book.reading(cell) == "650" and book.reading(total) == "8"
}

test "a source that vanishes is the same one when it comes back" {
  var book = Book.new()
  load(edit book, [("a.csv", tally)])
  cell = book.source_of("600")
  load(
    edit book,
    each<List<(Str, Str)>>(
      [],
      [("a.csv", "")],
      [("a.csv", "Hold,Net,Wet\n1,500,2")],
      [("a.csv", "Hold,Wet\n1,2\n2,3")],
      [("a.csv", tally.replace("600", "tbc")[..])],
    ),
  )
  book.forget_gone([cell])
  expect book.reading(cell) is none
  load(edit book, [("a.csv", tally.replace("600", "601"))])
  expect book.reading(cell) == "601"
}

test "a sheet may be renamed, and a row may move to another sheet" {
  var book = Book.new()
  load(edit book, [("a.csv", tally)])
  (cell, total) = (book.source_of("600"), book.source_of("9"))
  load(edit book, [("b.csv", tally)])
  expect book.reading(total) == "9"
  load(edit book, [("b.csv", "Hold,Net,Wet\n1,500,2"), ("c.csv", "Net,Wet,Hold\n600,3,2")])
  expect book.reading(cell) == "600" and book.reading(total) == "2"
}

test "what's gone is forgotten unless it's wanted" {
  var book = Book.new()
  load(edit book, [("a.csv", tally)])
  cell = book.source_of("600")
  load(edit book, [])
  book.forget_gone([cell])
  expect book.sheets[0].rows.size == 1
  book.forget_gone([])
  expect book.sheets.is_empty()
}

const cell_texts: List<Text> = ["Hold", "Net", "Rice", "1", "2", "", "Total", "3 t"]

test "ids stay unique, and reading the same files again changes nothing" (
  versions: List<[[[u8; 3]; 4]; 2]>,
) {
  var book = Book.new()
  for files in versions {
    texts =
      files.map(file => file.map(row => row.map(pick => cell_texts[pick % 8]).join(",")).join("\n"))
    load(edit book, [("a.csv", texts[0]), ("b.csv", texts[1])])
    row_ids = book.sheets.flat_map(one => one.rows.map(row => row.id))
    expect Set.of(row_ids).size == row_ids.size and not row_ids.has(0)
    expect book.sheets.all(
      one => Set.of(one.columns.map(column => column.id)).size == one.columns.size
    )

    var again = copy book
    load(edit again, [("a.csv", texts[0]), ("b.csv", texts[1])])
    expect again == book and book.is_sound()
  }
}

test "a row's id outlasts any edit while it's wanted, and is never given out again" (
  versions: List<([[[u8; 3]; 4]; 2], Bool)>,
) {
  var book = Book.new(), wanted = Set<Int>(), forgotten = Set<Int>()
  for (files, are_wanted) in versions {
    texts =
      files.map(file => file.map(row => row.map(pick => cell_texts[pick % 8]).join(",")).join("\n"))
    load(edit book, [("a.csv", texts[0]), ("b.csv", texts[1])])
    (ids, values) = (book.row_ids(), book.values())
    expect ids.has_all(wanted) and not ids.has_any(forgotten)

    if are_wanted { wanted = copy ids }
    book.forget_gone(wanted.map<Source>(id => :cell(id, 0)))
    forgotten.add_all(ids.difference(book.row_ids()))
    expect book.values() == values
  }
}

test "a repeated header isn't confused by a namesake that has gone" {
  var book = Book.new()
  load(edit book, [("a.csv", "Wet,Wet\n1,2")])
  load(edit book, [("a.csv", "Wet,Wet,Wet\n0,0,0")])
  var again = copy book
  load(edit again, [("a.csv", "Wet,Wet,Wet\n0,0,0")])
  expect again == book
}

test "one typo doesn't change a sheet's decimal mark, but a new export does" {
  var book = Book.new()
  load(edit book, [("a.tsv", "Hold\tNet\n1\t1,200\n2\t1,300")])
  cell = book.source_of("1,200")
  for text in ["Hold\tNet\n1\t1,200\n2\t1,30", "Hold;Net\n1;1.200\n2;1.300"] {
    load(edit book, [("a.tsv", text)])
    expect book.reading(cell) == "1,200"
  }
}

// A cell's number has these digits after its mark, and then this unit.
data Entry { whole: u8, fraction: Fraction, suffix: Suffix }

table Fraction | digits: Str {
  absent       | ""
  tenths       | "4"
  thousandths  | "437"
}

table Suffix | text: Str {
  bare       | ""
  tonnes     | " t"
  kilograms  | " kg"
}

fn Entry.text(self, mark: Str) -> Text {
  "{Int(@whole) + 1}{if @fraction is :absent { "" } else { mark }}{@fraction.digits}{@suffix.text}"
}

test "a correction is read as it's typed, and changes no other cell" (
  first: Entry,
  others: [Entry; 2],
  corrected: Entry,
) {
  (separator, mark) = each((";", "."), (";", ","), ("\t", "."), ("\t", ","))
  var book = Book.new(), versions = List<Map<Source, Quantity>>()

  // The first version's tenths show which mark the sheet has.
  for entry in [Entry { ..first, fraction: :tenths }, corrected] {
    rest = "Tea|{others[0].text(mark)}\nSalt|{others[1].text(mark)}"
    load(edit book, [
      ("a.csv", "Cargo|Net\nRice|{entry.text(mark)}\n{rest}".replace("|", separator)),
    ])
    versions.push(book.values())
  }

  [rice, tea, salt] = book.sheets[0].rows.map<Source>(
    row => :cell(row.id, book.sheets[0].columns[1].id)
  ) else panic("three rows")
  expect versions[1][rice].amount.places == corrected.fraction.digits.size
  expect [tea, salt].all(source => versions[1][source] == versions[0][source])
}

table Foot   | label: Str {
  total      | "Total"
  sum        | "Sum"
  shouted    | "SUM:"
  unlabelled | ""
}

// One thing that a save does to a sheet that ends with its sum.
type Change =
  | correct(which: u8, bags: u8, wet: u8)
  | add_above(bags: u8, wet: u8)
  | add_below(bags: u8, wet: u8, is_labelled: Bool)
  | add_up_again(slip: u8)

// A row with no label has one wet bag, and no row has fewer, so it's never a sum by chance.
fn line_of(label: Str, bags: Int, wet: u8) -> (Text, Int, Int) {
  (label, bags, if label == "" { 1 } else { 1 + Int(wet) % 50 })
}

// Only a type that's saved records which version its rows are.
data Saved { book: Book }

Saved is Json { is_saved = true }

test "whatever is done to a sheet, its total is the sum of all but its own total row" (
  foot: Foot,
  saves: List<([Change?; 3], Bool)>,
) {
  // Each row has a label, its bags and its wet bags. The first `above` come before the total.
  var lines: List<(Text, Int, Int)> = [("1", 24_874, 112), ("2", 16_370, 40)], above = 2
  var written = (41_244, 152), book = Book.new()
  for (changes, is_emptied_after) in [([none; 3], false)] + saves {
    for change in changes.filter_map(change => change) {
      label = "{lines.size + 1}"
      match change {
        :correct(which, bags, wet) => {
          edit line = lines[Int(which) % lines.size]
          line = line_of(line.0, 16_000 + Int(bags), wet)
        }
        :add_above(bags, wet) => {
          lines.insert(above, line_of(label, Int(bags), wet))
          above += 1
        }
        :add_below(bags, wet, is_labelled) => {
          lines.push(line_of(if is_labelled { label } else { "" }, Int(bags), wet))
        }
        :add_up_again(slip) => {
          written =
            (lines.sum(line => line.1) + Int(slip) % 3, lines.sum(line => line.2) + Int(slip) % 2)
        }
      }
    }

    var texts = lines.map(line => "{line.0},{line.1},{line.2}")
    texts.insert(above, "{foot.label},{written.0},{written.1}")
    load(edit book, [("a.csv", "Hold,Bags,Wet\n{texts.join("\n")}")])
    book.forget_gone([])
    book = json.decode_saved<Saved>(json.encode(Saved { book })).book
    totals = [1, 2].map(at => book.sheets[0].total(at)?.amount.digits.to_int())
    expect totals == [some(lines.sum(line => line.1)), some(lines.sum(line => line.2))]

    if is_emptied_after {
      load(edit book, [("a.csv", "")])
      book.forget_gone([])
    }
  }
}

test "a title that's repeated under the header doesn't unseat it at the next look" {
  text = "Hold,Hold,Net\nHold,Hold,Hold\nHold,Hold,Net\n1,Hold,Hold"
  var book = Book.new()
  load(edit book, [("a.csv", text)])
  var again = copy book
  load(edit again, [("a.csv", text)])
  expect again == book
}

test "a unit that's typed in one cell doesn't make another's figure stale" {
  text = "Hold 1 gave 12.4 t."
  var ledger = Ledger.new()
  save(edit ledger, text, "Hold,Net\n1,12.4\n2,8.2\n3,0.5")
  expect see_statuses(edit ledger, text, "Hold,Net\n1,12.4\n2,8.2\n3,480 kg") == "current"
}

test "a third decimal that's typed in one cell doesn't turn it into thousands" {
  text = "Hold 1 gave 12.4 t."
  var ledger = Ledger.new()
  save(edit ledger, text, "Hold;Net (t)\n1;12.43\n2;8")
  expect see_statuses(edit ledger, text, "Hold;Net (t)\n1;12.437\n2;8") == "current"
}

test "a sheet keeps its links when a copy of it appears in another folder" with scenarios {
  with_files(() => {
    _ = run_command(check_all)
    write_file("backup/a.csv", sample_tally)
    write_file("tally/a.csv", corrected_tally)
    result = run_command("check r.md tally backup")
    expect result.exit_code == 1 and result.stdout.contains("12.4 t should be 12.9 t")
  })
}

test "links stay with their file, whatever else is named and however" with scenarios {
  with_files(() => {
    write_file("other/a.csv", "Hold,Net (kg),Wet\n1,500,1\n2,8200,4\n")
    expect run_command("check r.md {each("tally", "tally other", "./other ./tally/a.csv")}")
      == all_well

    write_file("other/a.csv", sample_tally)
    write_file("tally/a.csv", each(corrected_tally, "Hold,Net (kg),Wet\n1,12870,4\n2,8300,3\n"))
    sheets = each("tally/", "other tally", "./tally other/a.csv", "other/../tally other")
    result = run_command("check r.md {sheets}")
    expect result.stdout.contains("12.4 t should be 12.9 t")
      and result.stdout.ends_with("2 figures: 1 ok, 1 stale.\n")
  })
}
