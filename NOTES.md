# Notes

## Open questions about the spec
- **Which file formats?** The spec names none. A report is plain text or Markdown, in English, and a
  tally sheet is CSV or TSV. Word and Excel files are refused, with a message that says so. In a
  folder they're passed over without one, and a symbolic link that leads out of it can't be read.
- **What happens to an uncertain figure when only some of its possible sources change?** It isn't
  known to be stale, so it's listed as "maybe stale", with what each source would have it show.
- **How does a warning end, if the link was wrong or the source is gone for good?** The spec doesn't
  say. The user runs `relink` on that one figure.
- **Does a package word name a source's own column?** The ticket only says that it doesn't name
  another. It does, so that "of the 500 bags some were wet" is linked to a Bags cell of 500. The
  price is that "500 wet bags" is too, if no Wet cell gives it.
- **Does a word that two rows share mention either?** The ticket only says so of headers. It's taken
  not to, or "hold 2 had 12 wet bags of rice" would be linked to the rice in hold 1.
- **May a sentence that names one row be linked to a column's total?** The ticket only rules out
  cells, so it still may.
- **Was it moved, or typed over?** Two sentences may differ only in their figures. If one takes the
  other's place, after the same words, no program can tell. It counts as typed over, and so has the
  link of that place, though rule 5 would have it keep its own if it was moved.
- **Is a small number still a figure once a label spells it?** If a row "Pier 5" is added, the 5 of
  "pier 5" becomes a name, and any link that it had is set aside unless it's flagged. That heals a
  name that was typed ahead of its row, at the price of rule 8 for a figure such as "rice 12",
  which isn't watched for as long as that label is there.
- **Should a warning outlast a figure that can't be recognized?** It doesn't. If a stale 12.4 is
  reworded and mistyped as 12.8 in one save, it's a new figure with no source. As "312-bag" or
  "312/500", it's no figure at all. Either way `check` passes. It could warn of each flagged figure
  that goes, but then deleting a sentence would need a way to end that warning.
- **Was it renumbered, or corrected?** Rows that only have a count from 1 are followed by their
  numbers. So if item 2 goes from 7 to 9 as item 1 goes to 7, "item 2 had 7" passes. A count that
  starts higher is taken for codes, so renumbering it moves or loses links.
- **Is a hold with another cargo the same row?** It is, since a cargo can't be told from a clerk. So
  if its rice is replaced by maize, "the rice weighed 12.4 t" is given the maize's weight.
- **Which rows are totals?** Only the word marks one. So a receiver called "Total Energies" is left
  out of the sum with no warning, while a row called "Sum", a total with no label and a header of
  numbers are added in.
- **Is a file of the same name the same sheet?** It is if the old one isn't given too, so that a
  folder can be moved. Checking against landed/t.csv in place of loaded/t.csv makes figures stale,
  and not vanished.
- **Should a heading rule out a row?** Only the sentence does. One that's copied from under "Hold 1"
  to under "Hold 2" keeps hold 1's source, and passes, until its figure is changed.

## Rules that must always hold
1. My report and my tally sheets are never edited.
2. A figure is called stale when its source, rounded the same way, now reads differently, and only
   then. The figure that I'm told to write is that reading.
3. If a figure's source vanishes, I'm told, until it's back or I give the figure another.
4. If several sources are equally likely, the figure is marked uncertain. None is picked for me.
5. Moving rows, or moving and rewording sentences, doesn't lose a link or hand it to another row.
6. Stopping the program, or a crash, doesn't lose the links that it has saved.
7. A figure is never newly linked to a row or column when its words name another one in its place.
8. A figure that has a link doesn't silently lose it to the rules for new links.

## Other rules
**Figures**
- Dates, times, ranges such as 10-12, codes, and names such as "hold 2" aren't figures. Numbers below
  a hundred may be written in words, with or without a hyphen, and their corrections are given in
  digits. Dozens aren't figures.
- A count of packages after "No. 2 hold" is a figure. So is any other number there, or a count after
  "this hold" or "the forward hold", unless the sheets have a hold of that number.
- Beside a month, only 1 to 31 and 1900 to 2099 are part of a date. A day's "May" needs its capital.
- A name that only the sheets make one, such as "pier 5", stays a name after its row has gone, for as
  long as a sentence with a figure uses it. A new label doesn't make a name of a linked figure,
  unless that's a whole number below 100 that agrees with its source.
- A container number, four letters and seven digits, is one name, with or without a space after the
  letters, and a hyphen or slash before the last digit. Seven plain digits after a space are still a
  figure, unless a sheet has that container, or the letters are capitals that end in U or follow
  "container" or "no.".
- "Tank 1S" and "tank 1P" are different rows. With a space, as in "1 S", an A, I or S isn't seen.
- In the report, 1,200 is twelve hundred, and 12,5 is 12.5. An ordinary space doesn't group digits.
- A ton is a metric tonne, unless it's called long or short. A count of packages is never a weight,
  and has lost its source if that gets a unit. A link from an older REPORT.links may not know that
  it's a count until it's typed over or relinked.
- A half rounds away from zero. "Over 12" was rounded down, and "nearly 13" and "not over 13" up.
- 12,400 is exact if its source was. If it follows "about", or its source was 12,437, it's rounded to
  hundreds. A round number keeps two significant digits, unless it's hedged and needs fewer.

**Sheets**
- The header is the first well-filled row with no numbers. Columns such as "Hold" name their rows.
  So does a first column such as "No." or "Item", unless it has a 1, and so only counts them.
- A column's total leaves out cells of text, and rows marked "total" or "subtotal". If such a row
  agrees with the sum, the figure is linked to the sum, so editing that row alone flags nothing.
  After a row's name and a number, the word only marks it in a cell that says nothing else.
- A sheet's decimal mark is judged from its cells, and semicolons suggest a comma. A file that isn't
  UTF-8 is read as Latin-1.
- If a header has no unit, bare numbers take the one unit that other cells of their column have.
  Later edits don't change the unit of a bare number that they leave alone, or a mark that still
  reads every cell. If that leaves numbers with no unit among weights, the column has no total.
- "Bags (50 kg)" is a column of counts.
- A sheet that's missing, malformed or left off the command line has vanished until it's back. On
  the first run, one that can't be read is an error instead.
- A sheet is known by its path from the report, then by its file's name, then by most of its rows.
- A column under a new header is the old one if more than half of its rows read as they did.
- A row is known by its labels, then by its other numbers, then by its neighbours. If that's in
  doubt, it has vanished. It's followed into another sheet if it arrives unchanged, and no sooner
  than it leaves.
- A row that keeps its first labels may change its later ones, but never its container. If its
  numbers change in the same save and it has no container, it has vanished when it names another lot,
  hold or the like, or when a label has passed between it and another row.

**Links**
- Labels count most: those in the figure's clause, then its sentence, then its headings and the
  sentence before. A unit of the right kind counts as a word in the clause. Between equal labels,
  the value that needs the least conversion wins.
- A figure with no unit isn't linked to a cell or total if its clause names another number column of
  that sheet, and not the source's own. A package word such as "bags" doesn't name another column,
  nor does the "hold" of "hold 2", or a total's "in all". A word that both headers have names neither.
- A sentence that names another row of the sheet, by any label, and doesn't mention the source's row,
  isn't linked to that cell. A word that both rows have mentions neither. A header's word names no
  row, nor does a package word in a longer label. "Total" names a total's row, but "all" doesn't.
- A sentence that names hold 2 isn't linked to hold 1's row, even if there's no hold 2, unless its
  clause mentions that row as well. The same goes for container numbers.
- A whole number below 100, as it's written, is linked only where one of these is so. "12.0" and "2
  million" aren't such numbers.
  - The words near it mention the source's column, by its header and not its sheet's name.
  - They mention its row by a describing word, such as "coffee". A name such as "hold 2", or a word
    such as "day", "shift" or "total", isn't one.
  - It counts packages, and they mention its row in any way, though "hold" alone mentions none.
  - It has a unit of the kind that the source has. A unit in its table's header isn't its own.
- A figure needs a label for a loose link: one that guesses a unit or a sign, drops whole digits with
  no "about", is written in words, or is made later than the figure was typed.
- A new figure that mentions its source may be linked by any value that the source has had since the
  report's figures were last saved. It's then stale at once.
- Rewording moves a link only to a source that gives the figure and that the new words label better.
  A number of one or two significant digits whose sentence now names another row is a new figure.
- A figure that's typed over keeps its labelled or flagged source unless another gives the new number
  and is labelled as well, so a mistyped correction is stale. In a table, it's only typed over if its
  header is the same. Elsewhere, one with no unit keeps its old unit unless it fits in another.
- The rules for new links apply wherever a figure is given a source, `relink` included, and a source
  that they rule out doesn't make it uncertain. They don't apply to a link that it already has.
- A sentence that's pasted back has the links that it had. If it comes back in other words, it loses
  those that the new words rule out and the old ones didn't. If the new words lead to other sources,
  the old sentence can still be pasted back.
- A copy of a sentence gets those of its links that the rules for new links allow. If it's word for
  word, it needn't say what a small number counts.

**Watching**
- A save is read once its files have been quiet for 150 ms, or 2 s if one is still open. What inotify
  can't see, such as a network share, is polled every 2 s.
- A damaged REPORT.links is reported, and never replaced.
