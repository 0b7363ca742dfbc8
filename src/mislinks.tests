// Plays a surveyor who may type another cell's number, in a sheet where many cells are equal.
// However the figure reaches the report, it's linked to what its words name, or to nothing.
import ./book
import ./given { Given }
import ./helpers { file_of, save }
import ./ledger { Ledger }

// Two cargoes share a word, two containers their letters, and two their digits.
table Hold | cargo: Str      | owner: Str | serial: Str {
  first    | "white rice"    | "MSKU"     | "1234567"
  second   | "brown rice"    | "MSKU"     | "0654321"
  third    | "maize in bags" | "TGHU"     | "1234567"
}

type Damage = wet | torn | short

// It has no hold if it's a column's total.
data Place { hold: Hold?, damage: Damage }

type Headers = bare | with_packages | with_shared_word
data Spelling { has_space: Bool, mark: Mark }
type Mark = joined | hyphen | slash

// How a sentence says which row it's about. All of the rows are from one port.
type Naming = hold | hold_and_port | cargo | container(Spelling)

data Tally {
  counts: [[u8; 3]; 3],
  is_large: Bool,
  headers: Headers,
  is_named_for_column: Bool,
  containers: Spelling,
}

fn Hold.container(self, spelling: Spelling) -> Text {
  space = if spelling.has_space { " " } else { "" }
  mark = ["", "-", "/"][Int(spelling.mark)]
  "{@owner}{space}{@serial[..6]}{mark}{@serial[6..]}"
}

// No cell is equal to a total, and no value ends in a 0 that another could be rounded to.
fn Tally.value(self, place: Place) -> Int {
  hold = place.hold else return Hold.all.sum(other => @value(Place { ..place, hold: other }))
  Int(@counts[Int(hold)][Int(place.damage)]) % 3 + if @is_large { 1201 } else { 2 }
}

fn Tally.sheets(self, added: Int = 0) -> List<Given> {
  headers = Damage.all.map(damage => match @headers {
    :bare => "{damage.name}"
    :with_packages => "{damage.name} bags"
    :with_shared_word => "found {damage.name}"
  })

  rows = Hold.all.map(hold => {
    cells = Damage.all.map(damage => "{@value(Place { hold, damage }) + added}")
    "{Int(hold) + 1},{hold.cargo},{hold.container(@containers)},Santos,{cells.join(",")}"
  })

  name = if @is_named_for_column { "wet discharge.csv" } else { "a.csv" }
  [file_of("Hold,Cargo,Container,Port,{headers.join(",")}\n{rows.join("\n")}", name)]
}

// The ways that a figure comes to be given a source. Its twin is a true sentence with its number.
type Route =
  | typed
  | typed_before_sheet
  | typed_before_recount
  | reworded_without_link
  | relinked
  | beside_twin
  | after_deleted_twin

// Returns the sources that the one figure in `text` gets.
fn Route.sources(self, tally: Tally, text: Str, number: Int, twin: Str) -> List<Place> {
  var state = Ledger.new()
  match self {
    :typed => {}
    :typed_before_sheet => state.update(text, [])
    :typed_before_recount => state.update("", tally.sheets())
    :reworded_without_link => state.update("It was {number}.", [])
    :relinked | :beside_twin | :after_deleted_twin => state.update(twin, tally.sheets())
  }

  if self is :after_deleted_twin { state.update("", tally.sheets()) }
  state.update(
    if self is :beside_twin { "{twin}\n\n{text}" } else { copy text },
    tally.sheets(if self is :typed_before_recount { 5000 } else { 0 }),
  )
  last = state.sentences.size - 1
  if self is :relinked {
    expect state.relink(state.sentences[last].figures[0].position)
  }

  read_sheet = state.book.sheets[0]
  state.sentences[last].figures[0].links.map(link => {
    (row_id, column_id): (Int?, Int) = match link.source {
      :cell(row, column) => (some(row), column)
      :total(_, column) => (none, column)
      :group(_, _, _) => panic("no group has a cell's number")
    }

    columns = read_sheet.columns.last_items(3)
    Place {
      hold: read_sheet.rows.find_where(row => row.id == row_id).map(at => Hold.all[at]),
      damage: Damage.all[
        columns.find_where(column => column.id == column_id) else panic("no column")
      ],
    }
  })
}

fn Hold.called(self, naming: Naming) -> Text {
  match naming {
    :hold => "hold {Int(self) + 1}"
    :hold_and_port => "hold {Int(self) + 1} from Santos"
    :cargo => "the {@cargo}"
    :container(spelling) => "container {@container(spelling)}"
  }
}

fn Place.sentence(self, number: Int, naming: Naming) -> Text {
  subject = @hold.map(hold => hold.called(naming)) else "all"
  "In {subject}, {number} bags were found {@damage.name}."
}

// The surveyor writes about `meant`, and types the number that's at `misread`.
fn expect_own_source_or_none(tally: Tally, meant: Place, misread: Place, naming: Naming) {
  number = tally.value(misread)
  expected: List<Place> = if tally.value(meant) == number { [meant] } else { [] }
  (text, twin) = (meant.sentence(number, naming), misread.sentence(number, naming))
  for route in Route.all {
    found = route.sources(tally, text, number, twin)
    expect (route, found) == (route, expected)
  }
}

test "a figure is linked to the column that it names, or to none" (
  tally: Tally,
  meant: Place,
  damage: Damage,
) {
  expect_own_source_or_none(tally, meant, Place { ..meant, damage }, :hold)
}

test "a figure is linked to the row that it names, or to none" (
  tally: Tally,
  hold: Hold,
  damage: Damage,
  misread: (Hold, Damage),
  naming: Naming,
) {
  meant = Place { hold, damage }
  expect_own_source_or_none(tally, meant, Place { hold: misread.0, damage: misread.1 }, naming)
}

table Thing | suffix: Str {
  packages  | " cartons"
  days      | " days"
  percent   | "%"
}

test "a small number is linked only if its words say what it counts" (
  drawn: Tally,
  hold: Hold,
  damage: Damage,
  naming: Naming?,
  thing: Thing,
  names_column: Bool,
) {
  (tally, place) = (Tally { ..drawn, is_large: false }, Place { hold, damage })
  number = tally.value(place)
  subject = naming.map(way => hold.called(way)) else "discharge"
  text = "In {subject}, {number}{thing.suffix} were counted {if names_column { damage.name } else { "lost" }}."
  twin = "In {hold.called(naming else :hold)}, {number} were counted {damage.name}."
  is_described = naming is some(:cargo | :hold_and_port)
  says_what = names_column or is_described or thing is :packages and naming is not none
  for route in Route.all {
    found = route.sources(tally, text, number, twin)
    expect (route, found.is_empty()) == (route, not says_what)
    if says_what and naming is not none { expect found.has(place) }
  }
}

// What else is among a section's headings. None of it says which row it's about.
table Nesting | above: Str                  | below: Str {
  alone       | ""                          | ""
  under_title | "# Voyage 42 from Santos\n" | ""
  over_topic  | ""                          | "### Damage\n"
  over_day    | ""                          | "### Day 1\n#### Photo 3\n"
  over_tank   | ""                          | "### Tank 3\n"
}

fn Hold.section(self, container: Spelling?, nesting: Nesting, body: Str) -> Text {
  title = @called(if container is some(spelling) { :container(spelling) } else { :hold })
  "{nesting.above}## {title}\n{nesting.below}{body}"
}

test "a figure is linked to the row that its heading names, or to none" (
  tally: Tally,
  hold: Hold,
  misread: Hold,
  damage: Damage,
  container: Spelling?,
  nesting: Nesting,
  opening: Bool,
) {
  number = tally.value(Place { hold: misread, damage })
  meant = Place { hold, damage }
  expected: List<Place> = if tally.value(meant) == number { [meant] } else { [] }
  body = "{if opening { "From Santos, " } else { "" }}{number} bags were found {damage.name}."
  text = hold.section(container, nesting, body)
  for route in Route.all {
    // A sentence that's cut and comes back word for word has been moved, and keeps its links.
    is_moved = route is :after_deleted_twin
    twin = misread.section(container, nesting, if is_moved { "Here {body}" } else { body })
    expect (route, route.sources(tally, text, number, twin)) == (route, expected)
  }
}

test "under any heading, a figure is linked to the row that its words mention" (
  tally: Tally,
  heading: Hold,
  hold: Hold,
  damage: Damage,
  naming: Naming,
  nesting: Nesting,
  is_in_sentence_before: Bool,
) {
  meant = Place { hold, damage }
  number = tally.value(meant)
  body = if is_in_sentence_before {
    "We opened {hold.called(naming)}. There {number} bags were found {damage.name}."
  } else {
    meant.sentence(number, naming)
  }

  found = Route.typed.sources(tally, heading.section(none, nesting, body), number, "")

  // The sentence before counts for no more than a heading, whose own row may have the number too.
  rival = Place { hold: heading, damage }
  if is_in_sentence_before and tally.value(rival) == number {
    expect not found.is_empty() and found.all(place => place == meant or place == rival)
  } else {
    expect found == [meant]
  }
}

data Code { letter: u8, has_hyphen: Bool, number: u8 }

fn Code.text(self, prefix: Str) -> Text {
  letter = Char(u8(65 + Int(@letter) % 26))
  "{prefix}{letter}{if @has_hyphen { "-" } else { "" }}{[1, 3, 12, 101][@number % 4]}"
}

// Returns each figure's sources, when the codes have this before their letters.
fn sources_by_code(codes: [Code; 3], kind: Str, prefix: Str) -> List<List<book.Source>> {
  [first, second, absent] = codes.map(code => code.text(prefix)) else panic("three codes")
  rows = "{first},Day,4210,4 / {first},Night,3980,9 / {second},Day,5120,9 / {second},Night,4890,7"
  var text = ""
  for code in [first, second, absent] {
    for number in ["4,210", "5,120", "8,190", "10,010", "4 wet", "9 wet"] {
      text.add("# Findings\n{kind} {code} gave {number} bags.\n\nFrom {code} came {number} bags.\n")
      text.add("# {kind} {code}\nIt gave {number} bags.\n")
    }
  }

  var state = Ledger.new()
  save(edit state, text, "{kind},Shift,B/L bags,Wet / {rows}")
  state.sentences.flat_map(sentence => {
    sentence.figures.map(figure => figure.links.map(link => link.source))
  })
}

test "a name with one letter is linked just as one with two is" (codes: [Code; 3]) {
  if Set.of(codes.map(code => code.text("").replace("-", ""))).size < 3 { return }
  kind = each("Lot", "Tank", "Mark")
  found = sources_by_code(codes, kind, "")
  expect found == sources_by_code(codes, kind, "Q")
  expect found[0].size == 1 and found[3].is_empty()
}
