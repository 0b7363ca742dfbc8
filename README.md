# stalefig

Watches a written report and the tally sheets behind it. It works out which cell, column total
or group's total each figure came from, and when a source changes, it lists the outdated sentences
with the figures that they should now show. It never edits the report or the sheets.

The report is plain text or Markdown, in English. The sheets are CSV or TSV files, or folders of
them. An Excel or OpenDocument file in a folder isn't read, and standard error says so, unless a CSV
or TSV of the same name is beside it. It runs on Linux.

## Try it

    stet build
    cp tmp/main tmp/stalefig && cp -r demo/. tmp/demo && cd tmp/demo
    ../stalefig watch report.md .

Now edit and save any file in tmp/demo. If hold 1's weight in weights.csv goes from 1243700 to
1241950, the listing begins:

    Hold 1 discharged 1,243.7 t of rice in 24,874 bags.
      report.md:7:19: stale: 1,243.7 t should be 1,242.0 t
        weights.csv D2 (Hold 1, Rice, Net weight (kg)) is 1241950

| Command | What it does |
|-|-|
| `stalefig watch REPORT SHEETS...` | Whenever a save brings news, prints every warning and each newly linked figure. Ctrl-C stops it. |
| `stalefig check REPORT SHEETS...` | Looks once. `--all` lists every figure with its source. It exits with 1 if a figure is outdated or a sheet can't be read, and with 2 if it couldn't check. |
| `stalefig relink REPORT SHEETS... --at 7:19` | Links that figure afresh, if its link is wrong or its source is gone for good. |

The links are kept in REPORT.links, beside the report. Start while the figures still agree with the
sheets: one that was outdated before the first run has nothing to be linked to. For the same reason,
take REPORT.links along if you rename or copy the report, or open it through a symbolic link.

A sheet that's emptied, away or renamed picks up where it left off once it's back at its old path,
and takes its links back from any file that has stood in for it. So does a row that's back in the sheet
that it was cut from. A sheet that's given but can't be read has vanished, and is never taken for
renamed.

A figure isn't linked to a row or column when its words name another one in its place. Under a
heading such as "Hold 2", it isn't linked to another hold's row, unless its sentence or the one
before mentions that row.

A whole number below 100 isn't watched until its sentence says what it counts: by its column ("9 were
torn"), by what its row is ("9 of the maize"), by packages and a row ("9 bags in hold 2") or by a
unit ("96 t"). Its headings and the sentence before may say so too. This is still a guess, and a
chance word can still link it, as "the maize took 9 days" would be. A link that a figure already has
is kept, so use `relink` on one that's wrong.

If you reword a flagged figure's sentence and mistype the correction, the new number is taken for it,
and stays flagged. That's a guess too, which `relink` ends. Deleting the sentence ends its warning.

A column's total leaves out the sheet's own: a row that says "total" or just "Sum", or a last row
with no label typed in it that adds up the rows above, to something other than zero. It also
leaves out a subtotal with no label: a row whose numbers all equal the sums of two or more rows just
above that share their first label, such as a hold. Either stays a total through later corrections.

| A figure is | When |
|-|-|
| ok | its source, rounded the same way, still reads the same |
| stale | its source reads differently |
| uncertain | it has several equally likely sources. Name its row or column in the sentence to settle it |
| maybe stale | it's uncertain, and only some of those sources read differently |
| source vanished | its row, column or sheet is gone, or its cell no longer holds that kind of number |
| no source | nothing in the sheets that its words allow gives it, so it isn't watched |

## Blank labels

A hold or a date may be written once, and merged down its shifts:

    Hold,Shift,Bags
    1,Day,4210
    ,Night,3980
    2,Day,5120
    ,Night,4890

A row that begins with blank labels takes, for each, the nearest label above it in that column, just
as if you'd typed it. So the last row is `C5 (Hold 2, Night, Bags)`, and hold 2 has 10,010 bags.

- That goes from the left, up to the row's first cell that isn't blank, even if that's only a running
  number. A later blank stays blank, and so does one with no label above it. A header isn't a label.
- A count or weight is never carried down, and empty lines make no difference.
- The labels come from the sheet as it stands. If you correct a hold, the blank rows under it change
  too, and a blank row that you move under another hold is that hold's. A figure that's linked to its
  cell is flagged, as if you'd retyped the hold.
- Typing the labels out, or merging them, flags nothing.
- A subtotal takes its hold, but the sheet's own total takes none. A row under a total takes the label
  above the word "Total", unless that's merged down its shifts, as in `Total,Day` and then `,Night`.

## Totals by hold, B/L or date

If a tally has a row for each shift, "Hold 2 had 111 wet bags" adds up several rows:

    tally.csv (total of Wet for Hold 2) is 111
    tally.csv (total of Wet for Date 07/01/2027, Hold 2) is 70

A label column groups its sheet if two rows have the same label in it, and several do together if
two rows agree in all of them. Each label or combination is then a group, even if it has only one
row. Case and spacing don't matter. Total rows and cells that stay blank are in no group, and groups
don't span sheets.

A figure is only linked to a group if each of its labels is mentioned in the sentence or table row,
the sentence before, or a heading. "7 January", "January 7th" and "7 Jan 2027" all mention 07/01/2027
or 2027-01-07, for a row as well as a group. If both give a year, it has to agree. A column's dates
are read day first, unless one of them can only be month first.

| Where several in one column give the figure | The source is |
|-|-|
| a group, and one with only some of its labels | the first |
| a group, and a cell in one of its rows | the group, unless the words mention more of that row's labels |
| a group, and a subtotal's cell | the group |
| a group, and the column's total | the group, or both if only the sentence before mentions it |

A group is whichever rows have its labels now, so a row that you correct from hold 2 to hold 3 changes
both. It has vanished when no row has them, one of its columns is gone, or its numbers can't be added.
A figure that's already linked to a cell stays so until you `relink` it.

These get no source, so look for them in `check --all`:
- A sum over several labels of one column, as for "holds 1 and 2" or "6 to 8 January".
- A group's total in a clause that also names some of its rows, as "hold 2 gave 10,010 bags of rice
  and sugar" and "by 7 January hold 2 had 111" do. Under "Hold 2", so does a day's total for all
  holds.
- A total by a column of bare numbers, unless it has a header such as "Hold" or "Lot". For a bill of
  lading, use a label such as BL-103, and write that or "B/L No. 103". In "B/L 103", 103 is a figure.

## Where a wrong figure can still pass

**Headers**
- The header is the row above the numbers that best names their columns, and lines above it are a
  title. That's a guess, so see that `check --all` gives the right headers. If yours has no usual word
  such as "Hold", "Bags" or "Net" over its numbers, a first row such as `Rice,awaited` is taken for it.
  So may a title be, if the header's first cell is empty.
- A title's number needs a colon, as in `Draft:,9.5`, if it's over the only column of numbers.
- Notes beside more than half of the rows are taken for labels.

**Blank labels**
- A label that was only forgotten is taken from above too, so its row is counted in that group with no
  warning. So is a subtotal with no label that has never been seen to add up, or that adds up only some
  of the rows with its first label, as one hold's does under a date. A row that equals those above by
  chance is left out as a subtotal, until you type its hold.
- A last row with no label typed in it is taken for the total if one of its numbers equals the sum
  above, unless you'd typed its labels before you merged them. If that's by chance, type its hold.
- If a "total" such as "Total Energies" is merged down rows that have no other label, they take the
  label above it.
- Under a header that isn't one like "Hold" or "Lot", a column holds labels if most of its filled cells
  are text. So merging can change how a mix such as 1, 2 and Deck is read.

**Groups**
- A row with a mistyped label, such as "Rcie", or BL102 for BL-102, is left out of its group with no
  warning.
- A figure that's typed while no label repeats is linked to a cell, and doesn't follow later rows.
- If you change only the date or cargo in a sentence, its figure keeps the old group, unless the new
  one gives it too.
- In a month-first column with no day after the 12th, 01/07/2027 is taken for 1 July.

**Headings**
- Only headings that begin with # count, and they only rule out rows. A column "Hold 1", a file
  hold1.csv or a column's total may still be linked under "Hold 2", as may a row that's mentioned by
  chance. "Day 2" and "Maize" rule nothing out.
- A sentence that's moved under another hold keeps its links. So does a figure of three or more
  significant digits when you change its hold, in its heading or its sentence, unless the new hold's
  row gives it too.
- A heading that's changed while other sections are added or removed may be taken for a move.

**Totals**
- A row with no label is added in unless it has been seen as a subtotal, or as the last row, adding
  up two or more that have or take one. So is one called "Sum of holds", and a header of numbers.
- A receiver called "Total Energies" is left out with no warning. So is a last row with no label that
  equals a sum by chance, or a row with none that's added or changed as such a total is removed.
- A figure that's linked to a total row's own cell follows that cell, and not the rows above. That
  happens if it's typed while the row doesn't add up, or was linked before the row was known as a
  total. `check --all` shows a cell's address for it, and `relink` moves it once the row adds up.

**Corrections**
- A mistyped correction in a reworded sentence isn't caught if it changes its kind of unit, no longer
  mentions its source, happens to match another cell, or is beside a figure that quotes the source.
- Nor is it if the sentence is moved and loses a word, or the figure is deleted in one save and typed
  in the next. As "312-bag" or "312/500", it's no figure at all.
- If two sentences differ only in their figures, and one takes the other's place, it counts as typed
  over, and gets the link of that place.

**Names and rows**
- A figure's unit mentions a row that's labelled with that kind, as "t" does "Net (kg)" or "Weight". So
  "96.7 t net" passes by a row "Gross (kg)", if the row "Net" gives no unit. A label's unit isn't used
  to convert its numbers, and where no label gives one, a weight may be linked to the column's total.
- A number after a slash is only a figure if the slash follows packages or a unit. So the 3 of "12
  wet/3 torn" isn't watched, and nor is the count in "BL-102/1926 bags".
- A small figure that a label spells, as a row "Rice 12" does "rice 12", isn't watched while that
  label is there, unless it was flagged.
- "500 wet bags" may be linked to a Bags cell of 500, if no Wet cell gives it. "Hold 2 had 21 wet
  bags" may be linked to the total of Wet.
- Rows that only have a count from 1 are followed by their numbers. So if item 2 goes from 7 to 9 as
  item 1 goes to 7, "item 2 had 7" passes. A count that starts higher is taken for codes, so
  renumbering it moves or loses links.
- A hold is the same row with another cargo, so "the rice weighed 12.4 t" is judged by the maize that
  replaces it.
- A file of the same name is the same sheet, if the old one isn't given too. So landed/t.csv takes
  over the links of loaded/t.csv, until that's back.
- A new file that has most of a missing sheet's rows is taken for it, renamed. The links go back when
  any file is at the old path again, even an unrelated one, and take along those that were made to the
  same rows and totals meanwhile. `relink` moves one that belongs to the other file.
- A row that's corrected while it's in another sheet only goes back if no other row has its labels.
- The figures from an Excel file aren't watched. If a CSV of the same name is beside it, nothing says
  when that's out of date.

## What's proved

The proofs begin with the figures, words and cells that were read, and are about runs that don't
panic. They all rely on four steps that are only tested, and REVIEWS.md lists an open bug in each:
- Telling a figure from a name or a date, a header from a title, and numbers from labels.
- Matching the report's words and units to a sheet's labels.
- Choosing a sheet's decimal mark and a bare number's unit, and keeping them from save to save.
- Telling which row, column and sheet is which after a save: whether it has moved, gone or come back.

**Verdicts**
- A figure is flagged exactly when one of its sources has vanished or no longer gives it. It's
  called stale exactly when none has vanished and none gives it.
- A vanished source always gets the verdict "source vanished", even if it's one of many.
- The number that it should show is the source's, converted exactly and rounded as the figure was.
  Working out how the figure was rounded, and from which unit, is only tested.
- A figure is uncertain exactly when it has several links.
- No source is picked from among equally likely ones. What's proved is that the ranking keeps all that
  tie for first, and adds none but a group or total that the rules for groups tie with one. Which
  sources are ranked, and that the figure is then linked to all that are kept, is only tested.

**Blank labels**
- Filling in a sheet changes no cell but a blank label that has only blanks to its left. So it never
  replaces a label that you typed, or carries down a count or weight.
- Each such blank gets the nearest label above it, unless its row is a total or comes straight after
  one. Those rows are only tested, as is passing over a total's word or a repeated header.
- That every sheet is filled in, and then gives the same answers as if you'd typed its labels, is only
  tested.

**Values**
- A column's total is the exact sum of its numbers, even in mixed units, leaving out rows that have
  gone or are marked as totals. A cell such as "300*" is text, so it's left out too. A column has a
  total exactly when it has numbers and they're of one kind. Deciding which rows are totals, and
  remembering one with no label, are only tested, except that adding up never makes a subtotal of a
  row that's read as having a label typed or merged.
- A group's total is likewise the exact sum of the rows that have all of its labels now, each counted
  once wherever it stands. Telling when two cells are the same label is only tested.
- Figures are only judged by such totals and by cells that are still there, and none of those is
  overlooked. Finding the groups that a report mentions is only tested. So is that no two rows or
  columns are taken for the same one.

**What you're told**
- `check` prints every figure that's flagged or uncertain, with its sentence, its place, its verdict
  and each number that it should show instead. Spelling those numbers, describing the sources and
  the order of the lines are only tested.
- Once it has printed that, it exits with 1 if a figure is flagged or a sheet couldn't be read, and
  otherwise with 0.
- Each listing from `watch` has all of those warnings too, and is printed before it waits again.
  That it notices a save, and tells a new warning from an old one, is only tested.

**Keeping links**
- While the report reads the same, no change to the sheets changes a linked figure's links. A new
  label can change how it reads, by making a number a name. That's only tested, as is which file a
  link's row is in after a rename or a return.
- After any edit, each linked figure either passes its links on to the one that's recognized as its
  successor, or is kept with them in case it's pasted back.
- A figure is recognized if the report is unedited. It's also recognized, wherever its sentence has
  moved under the same headings, if only the figures have changed and no other sentence, even a
  deleted one, has those words. In a table, its headers have to be the same too. Recognizing it in
  other cases, such as new words, is only tested.
- Rewording only takes a link from a figure if it's left with one that the new words label better.
- A source that it gains by rewording gives the figure, and is labelled better than all the old ones,
  or is tied by the rules for groups with one that is. Scoring the labels is only tested.
- A flagged figure that's recognized as typed over still has a link, unless it's now in another kind
  of unit.
- Forgetting what has gone changes nothing that's still in the sheets, and keeps the row, group or
  sheet of every link, even a deleted sentence's.
- `relink` itself changes the links of no figure that starts anywhere else.

**New links**
- No figure is given a source when its words name another row or column in its place, by the rules in
  NOTES.md. That covers one that's typed, copied, reworded, typed over, relinked, or linked later
  than it was typed. Only a source that it already had is exempt.
- Under one hold's heading, those rules refuse another hold's row or group if none of its words is in
  the sentence, the one before it or a heading that's as near.
- They refuse a group unless each of its labels has a word in the sentence, the one before it or a
  heading. That those words are enough to tell it from other labels is only tested.
- Finding what a heading names, and telling a move from a copy or a changed heading, are only tested.
  So is that a figure which should get a new link does get it.

Your report and sheets are never edited. What's proved is that the only call that writes a file is the
one that saves the links. That its file is REPORT.links is only tested.

## What's only tested

Apart from what's named above: reading the report and the sheets, the sizes of units, finding and
ranking sources, a group's earlier totals, the rule for small numbers, naming Excel files, and
loading, updating and saving REPORT.links in turn with other runs. That each row has a cell for
every column is checked at run time. Which source a figure came from is a guess from its value and
the words near it, so look over `check --all` before you sign a report.

src/model.tests compares random editing sessions with a model, and src/mislinks.tests draws figures
that have another cell's number. src/shifts.tests does both for groups, and compares sheets that
have blank labels with the same ones typed out. src/absences.tests compares sheets that leave and come
back with ones that never left, src/headers.tests ones that have titles and notes with ones that don't,
and src/subtotals.tests totals with a model. src/main.tests tries crashes, power cuts and runs at the
same time. The scripts in test/ use real inotify, and sheets of 50,000 rows.
