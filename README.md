# stalefig

stalefig is for a cargo surveyor who writes a report while the tally sheets are still being
corrected. It works out which cell or total each figure in the report came from. When that source
changes, it lists the outdated sentences with the figures that they should now show. It never edits
the report or the sheets.

The report is plain text or Markdown, in English. The sheets are CSV or TSV files, or folders of
them. The program runs on Linux.

## Try it

Run these commands from the top of the project. They build the program, and check a copy of the
report in demo/ before and after one weight is corrected.

    stet build
    rm -rf tmp/demo && cp -r demo tmp/demo && cp tmp/main tmp/demo/stalefig && cd tmp/demo
    ./stalefig check report.md weights.csv damage.csv
    sed -i s/1243700/1241950/ weights.csv
    ./stalefig check report.md weights.csv damage.csv

The first check links the figures to their sources. The second prints this:

    Hold 1 discharged 1,243.7 t of rice in 24,874 bags.
      report.md:7:19: stale: 1,243.7 t should be 1,242.0 t
        weights.csv D2 (Hold 1, Rice, Net weight (kg)) is 1241950

    In all, 2,158.5 t were landed.
      report.md:9:9: stale: 2,158.5 t should be 2,156.8 t
        weights.csv (total of Net weight (kg)) is 2,156,750

    A further 7 bags were torn.
      report.md:16:11: uncertain: 7 (2 equally likely sources)
        damage.csv D3 (Hold 2, Maize, Torn) is 7
        damage.csv D4 (Hold 3, Coffee, Torn) is 7

    11 figures: 9 ok, 2 stale (1 uncertain).

While you write, leave `./stalefig watch report.md .` running in that folder instead. It checks
again whenever you save the report or a sheet.

| Command | What it does |
|-|-|
| `stalefig watch REPORT SHEETS...` | It prints every warning and each newly linked figure, whenever a save brings news. Ctrl-C stops it. |
| `stalefig check REPORT SHEETS...` | It looks once, and `--all` lists every figure with its source. It exits with 1 if a figure is flagged or a sheet can't be read, and with 2 if it couldn't check. |
| `stalefig relink REPORT SHEETS... --at 7:19` | It links the figure at that line and column afresh. Use it if a link is wrong, or a source has gone for good. |

| Verdict | What it means |
|-|-|
| ok | The source, rounded the same way, still reads the same. |
| stale | The source now reads differently. |
| uncertain | Several sources are equally likely. Name the row or column in the sentence to settle it. |
| maybe stale | The figure is uncertain, and only some of its sources read differently. |
| source vanished | The row, column or sheet is gone, or the cell no longer holds that kind of number. |
| no source | Nothing that the words allow gives the figure, so it isn't watched. |

A figure is *flagged* if it's stale, maybe stale or its source has vanished. A source is a cell, a
column's total, or the total of a *group* of rows that share labels, such as one hold's shifts. A
row that begins with blank labels takes the ones above it. NOTES.md has the detailed rules.

The links are kept in REPORT.links, beside the report. Start while the figures still agree with the
sheets, since one that's already outdated has nothing to be linked to. For the same reason, take
that file along if you rename or copy the report, or open it through a symbolic link.

Which source a figure came from is a guess from its value and the words near it. So look over
`check --all` before you sign a report.

## What's proved

The proofs begin with the figures, words and cells as they were read, and cover runs that don't
panic.

- **Verdicts.** A figure is flagged exactly when one of its sources has vanished or no longer gives
  it, and is uncertain exactly when it has several. It's stale exactly when none has vanished and
  none gives it, and one that has vanished always makes the verdict "source vanished". The number to
  write is the source's, converted exactly and rounded as the figure was.
- **Ties.** The ranking of sources keeps all that tie for first. It adds no other, except a total
  that the rules for groups tie with one.
- **Totals.** A column's or a group's total is the exact sum of its rows' numbers, even in mixed
  units, without the rows that have gone or are known as totals. There is one exactly when there
  are numbers and they're of one kind. Figures are only judged by such totals and by cells that are
  still there, and none of those is overlooked.
- **Blank labels.** Filling in a sheet never replaces a label that you typed, or carries down a
  count or a weight. Each blank label that a row begins with gets the nearest one above, unless the
  row is a total or comes straight after one. Adding up never makes a subtotal of a row with a typed
  or merged label.
- **What you're told.** `check` prints every flagged or uncertain figure, with its sentence, place,
  verdict and corrections. It then exits with 1 if a figure is flagged or a sheet couldn't be read,
  and otherwise with 0. Each listing from `watch` has all those warnings too, and is printed before
  it waits.
- **Keeping links.** While the report reads the same, no change to the sheets changes a linked
  figure's links. After an edit, each linked figure passes its links to the one that's recognized as
  its successor, or is kept in case it's pasted back. A sentence is recognized wherever it moves
  under the same headings, if only its figures have changed and no other, even a deleted one, has
  its words (and in a table, its headers). Forgetting what has gone changes nothing that's still in
  the sheets, and keeps the row, group or sheet of every link.
- **Changing links.** Rewording only moves a link to a source that gives the figure and that the new
  words label better, or that the rules for groups tie with one. A flagged figure that's recognized
  as typed over still has a link, unless it's now in another kind of unit. `relink` itself changes
  no other figure's links.
- **New links.** No figure gains a source that its words rule out, by the rules in NOTES.md. Those
  refuse another hold's row under one hold's heading, unless a word of that row is in the sentence,
  the one before it or a heading that's as near. They also refuse a group unless each of its labels
  has a word in the sentence, the one before it or a heading.
- **Your files.** The only call that writes a file is the one that saves the links.

## What's only tested

Everything else is only tested, including these steps that the proofs rely on:

- Reading the report: telling a figure from a name or a date, working out how it was rounded and in
  which unit, the sizes of units, and finding what a heading names.
- Reading a sheet: its header, decimal mark and units, which columns are labels, which rows are
  totals, and when two cells are the same label.
- Filling in every sheet so that it gives the same answers as if you'd typed its labels, and passing
  over a total's word or a repeated header.
- Finding and ranking a figure's sources and groups by its words, and then linking it to all that
  are kept. That includes the rule for small numbers, and that a figure which should get a link
  does.
- Telling which row, column and sheet is which after a save, and which sentence is which after it
  has been reworded, copied or moved under another heading. A new label can also change how the
  report reads, by making a number a name.
- Spelling the corrections, describing the sources, noticing a save and telling a new warning from
  an old.
- Loading, upgrading and saving the links in turn with other runs, and that their file is
  REPORT.links.

`stet prove` checks the proofs, and `stet test --scripts` runs the tests. Those are in src/, with a
file for each subject. They compare random editing sessions with models, and try crashes, power cuts
and runs at the same time. The scripts in test/ use a real watcher, and sheets of 50,000 rows.

## Limits

In these examples, " / " separates a sheet's lines. Some of the limits are bugs that haven't been
fixed.

### A wrong figure can pass

**A figure isn't seen at all,** so even `check --all` leaves it out.
- A count straight after "day" or "shift" is taken for a name, as in "by day 950 bags".
- If a list item is rewrapped so that a line begins with a figure such as "12.", its warning ends.
- The 3 of "12 wet/3 torn" isn't seen, nor is the count in "BL-102/1926 bags", "312-bag" or
  "312/500".
- While a row is labelled "Rice 12", the 12 of "rice 12" is a name, unless it was flagged.

**Units and rounding are misread.**
- In the report's table, 412,500 under "Net (t)" passes by a cell of 412500 kg. Changing that
  header's unit flags nothing.
- "B.L." is read as litres, so under `B.L. No.,Bags` one bill of lading's figure passes by another's
  row.
- The "over" of "handed over 4,200 bags" is taken for rounding down, so a correction to 4,290 is
  missed.
- "120 bags over" passes by a difference of -120.

**A figure is linked to the wrong row or column.**
- Swapped figures in one sentence pass, as in "Hold 1 gave 700 bags, and hold 2 gave 500 bags".
- With `Grade,Bags / A,4210 / B,5120`, "Grade A gave 5,120 bags" is ok.
- A date doesn't rule out a column or a file. "On 7 January" passes by a column "8 Jan", or by
  2027-01-08.csv.
- "412.5 t net" passes by a column "Gross (t)". It passes by a row "Gross (kg)" too, if the row
  "Net" gives no unit. Where no row's label gives one, a weight may be linked to the column's total.
- "500 wet bags" may pass by a Bags cell, and "Hold 2 had 21 wet bags" by the total of Wet.
- A chance word can link a small number, as in "the maize took 9 days".
- Only headings that begin with # count, and they only rule out rows. So under "Hold 2", a figure
  may pass by a column "Hold 1", a file hold1.csv, a column's total or a row that's mentioned by
  chance. "Day 2" and "Maize" rule nothing out.

**A header is misread,** so see that `check --all` gives the right ones.
- Only one row is read as the header. Under `Hold,Damage,,Net / ,Wet,Torn,kg`, a torn count passes
  as "wet".
- A second table in a sheet is added to the first, under the first one's header.
- Counts under "Day", "Day shift" or "Truck" are taken for labels. They aren't watched, and are even
  carried down into blank cells.
- Under a header that isn't one like "Hold" or "Lot", a column only holds labels if most of its
  cells are text. So holds 1 and 2 under "Cargo hold" are counts, and merging can change how 1, 2
  and Deck are read.
- Under a header with no usual word such as "Bags" or "Net", a first row such as `Rice,awaited` is
  taken for the header. So may a title be, if the header's first cell is empty. A title's number
  needs a colon, as in `Draft:,9.5`, if it's over the only column of numbers.
- Notes beside more than half of the rows are taken for labels.

**A total leaves out a row, or isn't followed.**
- A number that can't be read, such as "300*" or "1 300", is left out. Only `--all` says so.
- A row with a mistyped label, such as "Rcie" or BL102 for BL-102, is left out of its group. One
  whose label was only forgotten is counted in the group above.
- A receiver called "Total Energies" is taken for a total. If it's merged down rows that have no
  other label, they take the label above it.
- A row with no label is left out if it equals the rows above by chance, until you type its label.
  In the last row, one small count that adds up is enough. Such a row may also be taken for a total
  that's removed in the save that adds or changes it.
- A figure that's typed while a total row doesn't add up, or before it's known as one, follows that
  row's cell and not the rows above. Lines under the total, such as `,B/L quantity,18250`, cause
  that. `relink` moves it once the row adds up.
- A figure that's typed while no label repeats follows its cell, and not the rows that its hold gets
  later.
- In a month-first column with no day after the 12th, 01/07/2027 is taken for 1 July.

**An edited sentence keeps or loses its link.**
- Changing what a figure counts keeps its link, as from "12 wet bags" to "12 torn bags", or from one
  date or cargo to another. So does moving it under another hold, or changing the hold of a figure
  with three or more significant digits. A link only moves if the new words lead to a source that
  gives the figure too.
- A heading that's changed while other sections are added or removed may be taken for a move.
- A mistyped correction in a reworded sentence isn't caught if it changes its kind of unit, no
  longer mentions its source, matches another cell or is beside a figure that quotes the source. Nor
  is it if the sentence is moved and loses a word, or the figure is deleted in one save and typed in
  the next.
- If two sentences differ only in their figures, and one takes the other's place, it gets that
  place's link.

**One row or sheet is taken for another.**
- Rows that only have a count from 1 are followed by their numbers. So "item 2 had 7" passes if item
  2 goes to 9 as item 1 goes to 7. A count that starts higher is taken for codes, so renumbering it
  moves or loses links.
- A hold is the same row with another cargo, so the rice's weight is judged by the maize that
  replaces it.
- A file with a missing sheet's name, or most of its rows, takes over its links. They go back when
  any file is at the old path again, and take along those that were made to the same rows and totals
  meanwhile. A figure that's really about the other file then needs `relink`.
- A row that's corrected while it's in another sheet only goes back if no other row has its labels.

### A right figure can be flagged

**It's called stale.**
- If a row with a blank hold is deleted while others move, its figure may be handed to the sheet's
  total.
- Dropping the unit from a header can bring back one that it had before, so "412.5 t should be 0.4
  t".
- "G.W." is read as grams, and units in a row or a column of their own aren't read at all. So a
  figure seems 1,000 times out when a header is changed to that, or when such units are changed.
- A figure in the report's table seems so too, if a sheet that had no unit is saved in a different
  unit from the table's.
- Lines under the sheet's total, such as `,B/L quantity,18250`, are added to the last hold.
- A subtotal with no label is added in if it has never been seen to add up, or adds up only some of
  the rows with its first label. So are `1,Sum,8190`, "Sum of holds" and a header of numbers.
- A page's title in mid-sheet, or a header that's repeated in capitals, is taken for the hold of the
  blank rows below it.
- A new number in a reworded sentence may be taken for a mistyped correction. `relink` ends that.

**Its source is said to have vanished.**
- If one save lacks the header, or the first hold above some blank rows, their sources stay vanished
  even when the sheet is put right.
- If most of a column's cells become words, such as "none" or a signature, its numbers vanish too.

### A figure can have no source

- "M/T" and "cu m" aren't units. "M.T." is read as metres, and "B.L. bags" as litres. A unit in a
  row's label isn't used to convert its numbers.
- A file that isn't UTF-8 is read as Latin-1, which misreads the dashes in Excel's Windows CSV. A
  column that has mostly those is taken for text.
- A sum over several labels of one column has none, as for "holds 1 and 2" or "6 to 8 January".
- Nor does a group's total in a clause that also names some of its rows, as "by 7 January hold 2 had
  111" does, or a day's total for all holds under "Hold 2".
- Nor does a total by a column of bare numbers, unless it has a header such as "Hold" or "Lot". For
  a bill of lading, use a label such as BL-103, and write that or "B/L No. 103". In "B/L 103", 103
  is a figure.

### Files and speed

- An Excel or OpenDocument file isn't read. Standard error says so, unless a CSV or TSV of the same
  name is beside it, and then nothing says when that's out of date.
- If a folder has no sheets, or only an .xlsm or a subfolder, `check` doesn't say so, and may exit
  with 0.
- REPORT.links has the sheets' cells and the report's sentences, and is created readable by everyone
  even if those aren't. A later `chmod` is kept.
- A list with no bullets or full stops is read as one sentence. With 800 lines it takes minutes, and
  every figure may be uncertain. Begin each line with "- ".
