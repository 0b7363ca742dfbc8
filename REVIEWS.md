# Reviews

Since these were written, bugs 1 and 2 of the first have been fixed, and bugs 1, 2 and 4 of the second.
So has the first one's bug 4 for a sheet that has only its header, and a subtotal with no label.

## 2027-01-09, after "A blank hold means the same as above"

I ran the built program on about 100 hand-made cases, and on these:
- 1,500 random sessions, each with its labels merged and typed out. One differed (bug 6).
- Six small jobs, with a file cut short or spoiled for one save and then put back: 7,350 runs, which
  found bugs 2 and 4. None panicked.
- `watch` with a slow save, a replaced folder, a symbolic link, a missing report and six `check`s at
  once, and `check` with a damaged REPORT.links. Only the slow save went wrong (bug 2).
- Merged sheets of 50,000 rows, and a report of 8,000 figures. No run took over 4 s.

Below, ` / ` separates a sheet's lines, and `stalefig check r.md t.csv --all` follows each save.

### Bugs, worst first

**1. "Lot B5" is linked to lot B6's row, so a wrong figure passes.**
- Input: `Lot,Bags / B5,4210 / B6,5120`, and "Lot B5 gave 5,120 bags."
- Right: no source, since the words name another row (rule 7). Lots 5 and 6, or AB5 and AB6, get that.
- It says `ok: 5,120`, from `B3 (B6, Bags)`. So it does under a heading "Lot B5" (rule 9), and for
  hold H1 and H2, tank P1 and S1, silo C1 and C2, lot A101 and B101, and lot R-12 and R-13.
- True figures suffer too. With `Lot,Shift,Bags / B5,Day,4210 / ,Night,3980 / B6,Day,5120 /
  ,Night,4890`, "Lot B6 gave 10,010 bags" has no source.

**2. A sheet with decimal commas that's once seen empty is misread by 1,000 from then on.**
- Input: `Hold;Net (t) / 1;412,500 / 2;96,300`, and "Hold 1 gave 412.5 t.", which is ok. Empty the
  file, and then put the same bytes back. Under `watch`, a slow export is enough:
  `(sleep 3; cat good) > t.csv`.
- Right: ok again, since the source reads as it did (rules 2 and 3).
- It says `stale: 412.5 t should be 412,500.0 t`. That lasts through later corrections, `relink` gives
  no source, and a new "Hold 2 gave 96,400 t" passes against the cell 96,400, which is 96.4 t. Only
  removing REPORT.links ended it.

**3. A count after "by day" or "day shift" isn't seen at all.**
- Input: `Hold,Shift,Bags / 1,Day,950 / ,Night,870 / 2,Day,512 / ,Night,489`, and "In hold 1, by day
  950 bags were landed, and by night 870 bags." Then correct 950 to 905 in the sheet.
- Right: `stale: 950 should be 905`. It counts bags, and the sheet has no day 950.
- It says `1 figure: 1 ok` and exits with 0. Even `--all` doesn't list the 950, so looking that over,
  as README.md advises, shows nothing amiss. "On day shift 950 bags" and "by day 4210 bags" are missed
  too, though "by day 4,210 bags" is linked.

**4. A source that's back stays vanished.**
- Input: the ticket's sheet, and "Hold 1 gave 3,980 bags by night." Cut the line `1,Day,4210` and
  save. Paste it back and save.
- Right: ok, since the sheet is as it was (rules 3 and 5). The same with hold 2's lines is ok.
- It says `source vanished`, and `(Hold 1, Night, Bags) is gone`. After 3980 is corrected to 3970, it
  still says that, and never gives the new figure.
- The same follows one save with the first row's hold cleared, or one without the header line. Then
  "In all 18,200 bags were landed" gets `(total of column E) is gone`, in a sheet of three columns.
- So it does for "In all 492.5 t were landed" and `Hold,Net / 1,12.5 t / 2,480`, after one save with
  only the header.

**5. Words in other rows make an untouched cell vanish.**
- Input: `Hold,Bags,Wet / 1,500,12 / 2,600,0 / 3,700,0`, and "Hold 1 had 12 wet bags." Change both
  zeros to "none", or to "not yet counted".
- Right: ok, since its cell is there and still holds 12.
- It says `source vanished: 12`, over `C2 (Hold 1, Wet 12, Wet) is 12`. If 12 becomes 15, it doesn't
  say "should be 15". Four lines such as `Signed,J Smith` under three holds do the same to Bags.

**6. A deleted blank row's figure is handed to the sheet's total.**
- Input: `Hold,Bags / 1,2238 / ,9300 / 2,6842 / ,18380`, and "Hold 1 had a lift of 9,300 bags." Then
  save `Hold,Bags / 2,6842 / 1,2238 / ,9080`, which deletes that row and moves hold 2 up.
- Right: source vanished (rules 3 and 14), which it says if the row was typed as `1,9300`.
- It says `stale: 9,300 should be 9,080`, which is the total of both holds.

**7. Dropping a header's unit brings back an older one.**
- Input: `Hold,Net (kg) / 1,412500 / 2,96300`, and "Hold 1 gave 412.5 t." Save it as
  `Hold,Net (t) / 1,412.5 / 2,96.3`, which is ok. Then change only the header, to `Net`.
- Right: ok. NOTES.md says that later edits don't change the unit of a bare number that they leave
  alone.
- It says `stale: 412.5 t should be 0.4 t`.

### For the owner to decide

Each of these follows README.md or NOTES.md, and I saw each happen.

A wrong figure passes, with exit code 0:
- **A new blank row is taken for the total by one small count.** Add `,4890,1` to `Hold,Bags,Wet /
  1,4210,1 / ,3980,0 / 2,5120,0`. Its 1 equals the sum of Wet, so "Hold 2 gave 5,120 bags" stays ok,
  even after that 1 is changed and more rows follow. Should the other columns have to add up too?
- **A number that can't be read is left out of its total.** Add `3,300*` or `3,1 300` to
  `Hold,Bags / 1,500 / 2,1200`, and "In all 1,700 bags" stays ok. Only `--all` mentions the cell.
  Should that be a warning?
- **Changing what a figure counts keeps its link.** "12 wet bags" reworded to "12 torn bags" stays ok
  though 31 were torn. So does "by night" to "by day", "Hold 1 gave 8,190" to "Hold 2 gave 8,190", and
  a move under another hold's heading. Should a link that the new words rule out be flagged?
- **Under "Cargo hold", holds 1 and 2 are counts,** so nothing is taken from above, and the ticket's
  "Hold 1 gave 4,890 bags by night" still passes.
- A new row for "Rcie" is left out of the rice, and one for "Total Energies" out of the column's total.
- "Hold 1 gave 500 bags", typed while hold 1 had one row, stays ok when it gets a second.
- "500 wet bags" passes by a Bags cell, and "Hold 2 had 21 wet bags" by the total of Wet.
- "Item 2 had 7" passes when item 2 goes to 9 as item 1 goes to 7.
- A flagged figure that's deleted in one save and mistyped in the next only has no source.

A right figure is called stale, or isn't watched:
- **Lines under the total join the last hold.** Add `Total,,18200 / ,B/L quantity,18250` to the
  ticket's sheet, and hold 2's 10,010 "should be 28,260". If they're there from the start, "In all
  18,200" is linked to the Total cell, and stays ok when a shift is corrected. Should the sheet's own
  total end the last hold?
- A subtotal with no label doubles its hold. So does `,Sum,8190` once its hold is typed out as
  `1,Sum,8190`, though the ticket says that typing labels out flags nothing.
- A page's title in mid-sheet, or a header that's repeated in capitals, is taken for the hold of the
  blank rows below it.

## 2027-01-09, a second look at the same program

I looked where the review above didn't: at jobs with several sheets, at headers and title lines, at
tables and lists in the report, and at a surveyor's shorthand. Its seven bugs aren't repeated here.
- About 140 hand-made cases.
- 1,500 random sessions of ten saves, which moved, deleted, restored and corrected rows while their
  sentences were moved, reworded and corrected. Every verdict was right.
- `watch` with a renamed sheet, a renamed report, a deleted REPORT.links and a `check` of fewer sheets
  beside it. `check` with a pipe, a loop of links, UTF-16 and Windows text. None panicked.
- A Markdown table of 8,000 figures under a changed heading (3 s), 2,000 sheets renamed at once
  (0.1 s), and a plain list of 800 lines (bug 8).

As above, ` / ` separates lines, and `stalefig check r.md . --all` follows each save.

### Bugs, worst first

**1. A sheet that's away for a while loses its links to another one, for good.**
- Input: loaded.csv is `Hold,Bags / 1,4210 / 2,5120 / 3,870`, and "Hold 1 loaded 4,210 bags." Move
  loaded.csv out of the folder. Add landed.csv, with the same counts. Put loaded.csv back, with 4210
  corrected to 4190.
- Right: `stale: 4,210 should be 4,190`. NOTES.md says that a missing sheet has vanished until it's
  back, and is known first by its path (rules 2 and 3).
- It says `ok: 4,210`, from landed.csv, and exits with 0. So it does if loaded.csv never left, and
  only had an unclosed quote, or was left off the command line for one `check r.md landed.csv`.
- Under `watch`, `mv tally.csv tally-old.csv` and a corrected tally.csv a second later do the same.
  Nothing is printed, and the figure follows the old copy from then on.
- One row does it too. Cut `1,12` from day1.csv, `Hold,Wet / 1,12 / 2,5`. Add day2.csv, `Hold,Wet /
  1,12 / 2,9`, and then put the row back as `1,15`. "On day 1, hold 1 had 12 wet bags" is ok by day 2.

**2. A figure straight after a container or B/L number, or after a slash, isn't seen at all.**
- Input: `Container,Bags / MSKU1234567,400 / TGHU7654321,420`, and "From container MSKU1234567 400
  bags were landed." Then correct 400 to 390 in the sheet.
- Right: `stale: 400 should be 390`, which it says if the report has "MSKU 1234567".
- It says `No figures.` and exits with 0. So a list of lines such as `- TGHU7654321  420 bags` isn't
  watched. Nor is "Under BL-102 1926 bags were landed", for a row `BL-102,1926`.
- In "Hold 1: 4,210 bags/210.5 t", the weight is missed, and its correction with it. So are the counts
  in "4,210x50 kg bags" and "5,120bags". `--all` lists none of these.

**3. A table's figure passes though it's 1,000 times out in the unit of its header.**
- Input: `Hold,Net (kg) / 1,412500 / 2,96300`, and `| Hold | Net (t) | / |-|-| / | 1 | 412,500 |`.
- Right: no source, as "Hold 1 gave 412,500 t" gets. The cell is 412.5 t.
- It says `ok: 412,500`. And a true `| 1 | 412.5 |` stays ok when its header is changed to `Net (kg)`.
  If the cell then becomes 411000, it "should be 411.0", under that header.
- It also spoils a true figure. With `Hold,Net / 1,412.5 / 2,96.3`, the 412.5 under `Net (t)` is ok.
  Save the sheet in kg, as above, and it says `412.5 should be 412,500.0`. "412.5 t" in a sentence
  stays ok.

**4. A line such as "Vessel:, MV Star" is taken for the header, and two notes can unseat it.**
- Input: `Vessel:,MV Star, / Hold,Bags,Wet / 1,500,3 / 2,700,4`, and "Hold 1 gave 700 bags."
- Right: no source, as without the first line, since 700 is hold 2's (rule 7).
- It says `ok: 700`, from `B4 (MV Star)`. So does a sheet of six columns under `Vessel:,MV Star,Port:,
  Lagos`. If the line is added later, a true "Hold 1 gave 500 bags" gets `(Hold 1, Bags) is gone`.
- That figure also vanishes when `Hold,Bags / 1,500 / 2,600` gets two notes beside another row, as
  `2,600,recounted,JS`. After 500 is corrected to 510, it doesn't give the new figure.

**5. An abbreviation with dots is read as a unit: B.L. as litres, G.W. as grams, M.T. as metres.**
- Input: `B.L. No.,Bags / BL-101,8250 / BL-102,1926`, and "BL-101 gave 1,926 bags."
- Right: no source, as under `B/L No.` (rule 7).
- It says `ok: 1,926`, from `B3 (Bags)`, which is BL-102's.
- With `Hold,Gross / 1,412500 / 2,96300`, "Hold 1 weighed 412.5 t" is ok. Rename the column `G.W.`,
  and it says `412.5 t should be 0.4 t`. A count under `B.L. bags` has no source, or has vanished if
  the column was `B/L bags`.
- "412.5 M.T." is listed as `no source: 412.5 M`, even for 412.5 under `Net (M.T.)`. "412.5 m3" has
  none for 412.5 under `Volume (cu m)`.

**6. A figure is linked to another day's column.**
- Input: `Hold,7 Jan,8 Jan / 1,500,700 / 2,640,810`, and "On 7 January hold 1 gave 700 bags."
- Right: no source, since its words name another column (rule 7). Monday and Tuesday get that.
- It says `ok: 700`, from `C2 (Hold 1, 8 Jan)`. So it does for "On 7 Jan", spelled as the header is,
  and for headers such as 07/01/2027. If both days have 640, naming the day leaves it uncertain.

**7. The verb in "handed over" is taken for rounding down, so a correction is missed.**
- Input: `Hold,Bags / 1,4200 / 2,5120`, and "The ship handed over 4,200 bags from hold 1." Then
  correct 4200 to 4290.
- Right: `stale: 4,200 should be 4,290`, as with "delivered". The figure was exact.
- It says `ok: 4,200`, and exits with 0.

**8. A plain list of 800 containers takes three minutes.**
- Input: `Container,Bags` with 800 rows, from `MSKU1000000,400` up, and a report with a line such as
  `MSKU1000000  rice  400 bags` for each, with no bullet or full stop.
- Right: 800 ok in about 0.1 s, as when each line begins with "- ".
- The first `check` takes 176 s, and calls all 800 uncertain. 400 lines take 16 s. With four columns of
  numbers, 400 lines take 41 s, and I stopped 800 after 280 s.

**9. Counts in a column called "Day" are taken for labels.**
- Input: `Hold,Day,Night / 1,4210,3980 / 2,5120,4890`, and "Hold 1 gave 4,210 bags by day and 3,980 by
  night." Then correct both cells.
- Right: both stale.
- Only 3,980 is, from `C2 (Hold 1, Day 4200, Night)`, and 4,210 has no source. So it goes under "Day
  shift" and "Truck". Such a count is even carried down, against the ticket: `Day,Night / 4210,3980 /
  ,870` lists `B3 (Day 4210, Night)`.

**10. Rewrapping a list item ends a stale figure's warning.**
- Input: `Hold,Bags,Wet / 1,4210,12 / 2,5120,7`, and "- The count of wet bags in hold 1 was 12. They
  were set aside." Correct 12 to 15, which is flagged. Then wrap the line, with an indent, before "12."
- Right: still stale, since no word has changed (rules 5 and 8).
- It says `No figures.` and exits with 0.

### For the owner to decide

None of these breaks a detailed rule in README.md or NOTES.md, and I saw each happen.

A wrong figure passes, with exit code 0:
- **Two holds' figures that are swapped in one sentence.** With `Hold,Bags / 1,500 / 2,700`, "Hold 1
  gave 700 bags, and hold 2 gave 500 bags" is ok twice. Should a figure's own clause rule a row out?
- **A gross weight that's called net.** "Hold 1 weighed 412.5 t net" is ok by `Gross (t)`, beside a
  `Net (t)` of 410.0. Should words rule out a column for a figure with a unit too?
- **A second table in a sheet is added to the first.** Under `Hold,Bags / 1,500 / 2,700`, put
  `Hold,Wet / 1,12 / 2,5`. "Hold 1 had 512 bags" is ok, and so is "In all 1,200", as 1,217 rounded.
- "Hold 1 was 120 bags over" is ok by a difference of -120.
- "On 7 January hold 1 gave 700 bags" is ok by 2027-01-08.csv, though 2027-01-07.csv has 500.

A right figure is called stale, or isn't watched:
- **"M/T" isn't a unit,** so "412.5 M/T" has no source in a sheet in kg.
- **Units in a row or column of their own aren't read.** When a row of units under the header goes
  from kg to t, with the numbers converted, "412.5 t should be 0.4 t". So it does for a column "Unit".
- Excel's Windows CSV has its dashes misread as Latin-1. With "–" in most of a column, "Hold 3 had 12
  wet bags" has no source, though it's ok in UTF-8.
- If a folder has no sheet, or only an .xlsm or a subfolder of CSVs, `check` exits with 0 and doesn't
  say that it read none.

**REPORT.links can be read by everyone,** though it has the sheets' cells and the report's sentences.
With both at mode 600, it's created as 644. A later `chmod` is kept. Should it take the report's mode?
