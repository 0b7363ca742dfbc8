# Notes

There are no open questions about the spec. README.md lists the limits, including the bugs that break
some of these rules.

## Rules that must always hold
1. My report and my tally sheets are never edited.
2. A figure is called stale when its source, rounded the same way, now reads differently, and only
   then. The figure that I'm told to write is that reading.
3. If a figure's source vanishes, I'm told, until it's back or I give the figure another.
4. If several sources are equally likely, the figure is marked uncertain. None is picked for me.
5. Moving rows, or moving and rewording sentences, doesn't lose a link or hand it to another row.
6. A link that has been saved isn't lost to a stop, a crash or a new version of the program, nor
   silently to the rules for new links.
7. A figure is never newly linked to a row or column when its words name another one in its place, or
   to a group that they don't mention. Under one hold's heading, that rules out every other hold's row
   that its words don't mention.
8. A row that's known as a total is never added into a total. A group's total is the exact sum of the
   other rows that have its labels now, each counted once, in whatever order they stand.
9. A row that takes its labels from above gives the same answers as if I'd typed them, and a label
   that I did type is never replaced.
10. A sheet that's emptied, away or renamed, and then back, gives its figures the answers that they'd
    have had if it had never left.

## Other rules
**Figures**
- Dates, times, ranges such as 10-12, codes, and names such as "hold 2" aren't figures. Numbers below
  a hundred may be written in words, with or without a hyphen, and their corrections are given in
  digits. Dozens aren't figures.
- A count of packages after "No. 2 hold" is a figure. So is any other number there, or a count after
  "this hold" or "the forward hold", unless the sheets have a hold of that number.
- Beside a month, only 1 to 31 and 1900 to 2099 are part of a date. A day's "May" needs its capital.
- A name that only the sheets make one, such as "pier 5", stays a name after its row has gone, for as
  long as a sentence with a figure uses it. A new label doesn't make a name of a linked figure,
  unless that's a whole number below 100 that agrees with its source.
- A container number, four letters and seven digits, is one name, with or without a space after the
  letters, and a hyphen or slash before the last digit. Seven plain digits after a space are still a
  figure, unless a sheet has that container, or the letters are capitals that end in U or follow
  "container" or "no.".
- "MSKU 123456 7" is a name only if a sheet has that container.
- A number straight after a code such as BL-102, or after the slash of "4,210 bags/" or "210.5 t/", is
  read as if a comma came before it. "5,120bags" is read as if spaced, and so is "4,210x50" before
  packages, or a unit that isn't a length.
- Letters and a number, as in B5, R-12 or AB5, are one name, and not the word before them and that
  number. So "hold H1" doesn't name hold 1. With a space, an A, I or S isn't seen. M3 is a volume in
  lower case or in brackets.
- "Tank 1S" and "tank 1P" are different rows. With a space, as in "1 S", an A, I or S isn't seen.
- In the report, 1,200 is twelve hundred, and 12,5 is 12.5. An ordinary space doesn't group digits.
- A ton is a metric tonne, unless it's called long or short. A count of packages is never a weight,
  and has lost its source if that gets a unit. A link from an older REPORT.links may not know that
  it's a count until it's typed over or relinked.
- A half rounds away from zero. "Over 12" was rounded down, and "nearly 13" and "not over 13" up.
- 12,400 is exact if its source was. If it follows "about", or its source was 12,437, it's rounded to
  hundreds. A round number keeps two significant digits, unless it's hedged and needs fewer.

**Sheets**
- Word and Excel files that are named on the command line are refused. In a folder, each file that
  ends in .xlsx, .xls or .ods, in any case, is named on standard error, unless it's hidden, begins
  with "~$" or has a CSV or TSV of the same name beside it. The watcher names each once, when it
  first finds it. A symbolic link that leads out of the folder can't be read.
- The header is the well-filled row with no numbers, above the data, that best names the columns of
  numbers. A word over such a column counts once, a usual one such as "Hold", "Bags" or "Net (t)"
  twice, and "tbc", "none" or a repeat not at all. A word in the first column counts once, and breaks a
  tie. Then the last such row wins, or the first if the sheet has no numbers. A number after "Voyage"
  or a colon doesn't begin the data.
- Text past the end of the header, beside no more than half of the rows, is a note. It's listed with
  its row, but isn't a label.
- Columns such as "Hold" name their rows. So does a first column such as "No." or "Item", unless it
  has a 1, and so only counts them.
- A row that's marked "total" or "subtotal" is a total. If it agrees with the sum, the figure is
  linked to the sum, so editing that row alone flags nothing. After a row's name and a number, the
  word only marks it in a cell that says nothing else.
- A row is also a total if "Sum" is its only label. So is a last row with no label, if it follows two
  or more rows that all have or take one, and in some column equals their sum, which isn't zero. Other
  totals aren't among those rows, and a number under "No." counts as a label.
- A row with no label typed is a subtotal if each of its numbers equals the sum of the rows just
  above that share their first label, there are two or more of those, and not all its numbers are
  zero. They go back as far as that label does, or to a total row. A last row that so adds up the
  whole sheet is its total instead. A subtotal takes that first label, and no other.
- A total with no label stays one until a label is typed in it, wherever it moves and even if its
  sheet is missing for a while. If it changes as rows with none typed are added, it's the largest.
  The same goes for a subtotal, among its own hold's rows.
- A sheet's decimal mark is judged from its cells, and semicolons suggest a comma.
- If a header has no unit, bare numbers take the one unit that other cells of their column have.
  Later edits don't change the unit of a bare number that they leave alone, or a mark that still
  reads every cell. If that leaves numbers with no unit among weights, the column has no total.
- "Bags (50 kg)" is a column of counts.
- A sheet that's missing, malformed or left off the command line has vanished until it's back. On
  the first run, one that can't be read is an error instead. One that's given but can't be read
  hasn't been renamed, and its rows haven't moved. That goes for a missing file that's named on the
  command line too.
- A sheet that has no numbers is taken for emptied. When it has some again, it's compared with its
  last version that did.
- A sheet is known by its path from the report, then by its file's name, then by most of its rows.
  Its links go back as soon as any file is at a path that it has had, the first such path if there
  are several. Rows that were added meanwhile stay with the other file, if that's still given.
- A figure that's first linked to a renamed sheet goes back with the other links, if the sheet had
  that row before, and had links then. So one that's typed between renaming tally.csv and exporting
  it again follows the new export.
- A column under a new header is the old one if more than half of its rows read as they did. Blanks
  and zeros aren't counted, either among those rows or in the whole.
- A row is known by its labels, then by its other numbers, then by its neighbours. If that's in
  doubt, it has vanished. It's followed into another sheet if it arrives unchanged, and no sooner
  than it leaves, but not into a new copy of the sheet that it's deleted from. Its links go back when
  it does, unchanged or under its whole name. So do those of all a sheet's rows, when it's back with
  at least half of them after being emptied or away.
- A row that keeps its first labels may change its later ones, but never its container. If its
  numbers change in the same save and it has no container, it has vanished when it names another lot,
  hold or the like, or when a label has passed between it and another row.

**Labels from above**
- Each blank label before a row's first cell that isn't blank takes the nearest label above it in
  its column, even past a row that has none there. Counts, weights, remarks and running numbers
  aren't labels, and nor is a header, even one that's repeated further down. Empty lines make no
  difference.
- The labels come from the sheet as it stands. So correcting a hold changes the blank rows under it,
  and a blank row that's moved under another hold is that hold's.
- A total row takes labels only if it's a subtotal. That's one that begins with another label or with
  "subtotal", or one of several that begin with the same "total" and don't follow another total row.
- The word that marks a total row is passed over for the label above it. It's only taken by the next
  row, if that begins in a later column where the total row has a label too.
- A row whose labels were typed and then merged goes on taking them, even if it now looks like a total.

**Dates**
- "7 January", "7th of January", "January 7th", "7-Jan-27" and "7 Jan 2027" all mention a label
  07/01/2027 or 2027-01-07. If both give a year, it has to agree. A month or a year alone mentions no
  date, and "6 to 8 January" only mentions the last.
- A column's dates are read day first, unless one of them can only be month first. 07/01/2027 in the
  report is read as the column's are.
- 07/01/2027 and 2027-01-07 in one column are one label.
- A label 07/01 is only a date under a header that says "date" or "day". Nothing is a date under one
  such as "Lot", or straight after such a word in the report.
- A date rules out a row only if another row has that date. It doesn't say what a small number counts.

**Groups**
- A label column groups its sheet if two rows have the same label in it, and several do if two rows
  agree in all of them. Each label or combination is then a group, even with one row. Case and spacing
  don't matter. A cell that stays blank is no label, total rows are in no group, and groups don't span
  sheets.
- A figure is only linked to a group if each of its labels is mentioned by the sentence or table row,
  the sentence before in its paragraph, or a heading. That takes all of the label's words, or one that
  no other label of the sheet has. Two labels of a column that have just the same words, as 2 and 02
  do, are never mentioned.
- For the other rules on new links, a group is a row with its labels, so naming one of its own rows
  rules it out. A word that only total rows have doesn't. If it equals its column's total, "in all"
  labels both.
- Where several in one column give the figure, a group beats:
  - one that has only some of its labels.
  - a cell in one of its rows, unless the words mention more of that row's labels than it has. Then
    the cell wins.
  - a total or subtotal row's cell, even if the group only gave the figure before a correction.
  - the column's total, if the sentence or a heading mentions any of its labels. Otherwise they tie.
- A link doesn't move from a cell to its row's group, or from a subtotal to a group in its column,
  even by rewording. Only `relink` moves it.
- A linked group lasts while any row has its labels, even if they no longer repeat. It has vanished
  when none has, one of its columns is gone or its numbers can't be added, until it's back. It
  follows a renamed column or sheet as a column's total does.
- Its labels are listed in column order, as its first row spells them, or did when it last had one.

**Links**
- Labels count most: those in the figure's clause, then its sentence, then its headings and the
  sentence before. A unit of the right kind counts as a word in the clause. Between equal labels,
  the value that needs the least conversion wins.
- A figure with no unit isn't linked to a cell or total if its clause names another number column of
  that sheet, and not the source's own. A package word such as "bags" names a source's own column but
  not another, nor does the "hold" of "hold 2", or a total's "in all". A word that both headers have
  names neither.
- A sentence that names another row of the sheet, by any label, and doesn't mention the source's row,
  isn't linked to that cell. A word that both rows have mentions neither. A header's word names no
  row, nor does a package word in a longer label. "Total" names a total's row, even one that's
  labelled "Sum", but "all" doesn't.
- A figure's unit mentions a row that's labelled with its kind, by a unit or by "weight" or "volume",
  unless the column's header gives a unit or packages. It counts as a word in the clause, but a name
  such as "hold 2" still rules the row out. Nor is such a figure linked to a total of rows that aren't
  all labelled with one kind, if any is.
- A sentence that names hold 2 isn't linked to hold 1's row, even if there's no hold 2, unless its
  clause mentions that row by more than a date. The same goes for container numbers.
- A heading that names a hold, tank, container or the like rules out other rows, as that name would
  in the sentence. A date, day, shift, gang, crane, voyage or part of the report, such as "Photo 3",
  isn't such a name. It doesn't rule out a column's total, or a row that's mentioned by the sentence,
  the one before it in its paragraph or a nearer heading. While the heading's hold has no row, a word
  that several rows share mentions none.
- An outer heading still counts when a nearer one names something else, as "Tank 3" does under "Hold
  1".
- A whole number below 100, as it's written, is linked only where one of these is so. "12.0" and "2
  million" aren't such numbers.
  - The words near it mention the source's column, by its header and not its sheet's name.
  - They mention its row by a describing word, such as "coffee". A name such as "hold 2", or a word
    such as "day", "shift" or "total", isn't one.
  - It counts packages, and they mention its row in any way, though "hold" alone mentions none.
  - It has a unit of the kind that the source has. A unit in its table's header isn't its own.
- A figure needs a label for a loose link: one that guesses a unit or a sign, drops whole digits with
  no "about", is written in words, or is made later than the figure was typed.
- A new figure that mentions its source may be linked by any value that the source has had since the
  report's figures were last saved. It's then stale at once.
- A number of one or two significant digits whose sentence now names another row is a new figure,
  and so is one whose heading's hold is changed.
- A sentence that's moved under another hold's heading keeps its links, even if it's cut in one save
  and pasted in the next. It's a copy if it's still in its own section too, even reworded. If a hold's
  heading goes as a new one comes, or the headings are as many as they were and the text stays in its
  order, it's the heading that has changed.
- A figure that's typed over keeps its labelled or flagged source unless another gives the new number
  and is labelled as well, so a mistyped correction is stale. In a table, it's only typed over if its
  header is the same. Elsewhere, one with no unit keeps its old unit unless it fits in another.
- When a save replaces a flagged figure's sentence, and no figure in the replacement is linked to its
  source, a new figure there with no source counts as that one typed over. It has to have the same
  kind of unit, or neither has one, mention the source, and be allowed as a new link but for its
  value. If several fit, it's the nearest to the flagged figure, and then the first.
  - A figure is flagged if it was at the last look, or would be by the sheets as they are now.
  - The replacement is what's new between the same neighbours, and each new sentence there goes with
    the old one that it's most like. If there's none, it's a sentence anywhere that only adds a few
    words to the old one.
- The rules for new links apply wherever a figure is given a source, `relink` included, and a source
  that they rule out doesn't make it uncertain. They don't apply to a link that it already has.
- A sentence that's pasted back has the links that it had. If it comes back in other words, it loses
  those that the new words rule out and the old ones didn't. If the new words lead to other sources,
  the old sentence can still be pasted back.
- Deleting a sentence ends its warning.
- A copy of a sentence gets those of its links that the rules for new links allow. If it's word for
  word, it needn't say what a small number counts.

**Watching**
- A save is read once its files have been quiet for 150 ms, or 2 s if one is still open. What inotify
  can't see, such as a network share, is polled every 2 s.
- A damaged REPORT.links is reported, and never replaced.
