# Reviews

## 2027-01-09, after "A blank hold means the same as above"

I ran the built program on about 100 hand-made cases, and on these:
- 1,500 random sessions, each with its labels merged and typed out. One differed (bug 6).
- Six small jobs, with a file cut short or spoiled for one save and then put back: 7,350 runs, which
  found bugs 2 and 4. None panicked.
- `watch` with a slow save, a replaced folder, a symbolic link, a missing report and six `check`s at
  once, and `check` with a damaged REPORT.links. Only the slow save went wrong (bug 2).
- Merged sheets of 50,000 rows, and a report of 8,000 figures. No run took over 4 s.

Below, ` / ` separates a sheet's lines, and `stalefig check r.md t.csv --all` follows each save.

### Bugs, worst first

**1. "Lot B5" is linked to lot B6's row, so a wrong figure passes.**
- Input: `Lot,Bags / B5,4210 / B6,5120`, and "Lot B5 gave 5,120 bags."
- Right: no source, since the words name another row (rule 7). Lots 5 and 6, or AB5 and AB6, get that.
- It says `ok: 5,120`, from `B3 (B6, Bags)`. So it does under a heading "Lot B5" (rule 9), and for
  hold H1 and H2, tank P1 and S1, silo C1 and C2, lot A101 and B101, and lot R-12 and R-13.
- True figures suffer too. With `Lot,Shift,Bags / B5,Day,4210 / ,Night,3980 / B6,Day,5120 /
  ,Night,4890`, "Lot B6 gave 10,010 bags" has no source.

**2. A sheet with decimal commas that's once seen empty is misread by 1,000 from then on.**
- Input: `Hold;Net (t) / 1;412,500 / 2;96,300`, and "Hold 1 gave 412.5 t.", which is ok. Empty the
  file, and then put the same bytes back. Under `watch`, a slow export is enough:
  `(sleep 3; cat good) > t.csv`.
- Right: ok again, since the source reads as it did (rules 2 and 3).
- It says `stale: 412.5 t should be 412,500.0 t`. That lasts through later corrections, `relink` gives
  no source, and a new "Hold 2 gave 96,400 t" passes against the cell 96,400, which is 96.4 t. Only
  removing REPORT.links ended it.

**3. A count after "by day" or "day shift" isn't seen at all.**
- Input: `Hold,Shift,Bags / 1,Day,950 / ,Night,870 / 2,Day,512 / ,Night,489`, and "In hold 1, by day
  950 bags were landed, and by night 870 bags." Then correct 950 to 905 in the sheet.
- Right: `stale: 950 should be 905`. It counts bags, and the sheet has no day 950.
- It says `1 figure: 1 ok` and exits with 0. Even `--all` doesn't list the 950, so looking that over,
  as README.md advises, shows nothing amiss. "On day shift 950 bags" and "by day 4210 bags" are missed
  too, though "by day 4,210 bags" is linked.

**4. A source that's back stays vanished.**
- Input: the ticket's sheet, and "Hold 1 gave 3,980 bags by night." Cut the line `1,Day,4210` and
  save. Paste it back and save.
- Right: ok, since the sheet is as it was (rules 3 and 5). The same with hold 2's lines is ok.
- It says `source vanished`, and `(Hold 1, Night, Bags) is gone`. After 3980 is corrected to 3970, it
  still says that, and never gives the new figure.
- The same follows one save with the first row's hold cleared, or one without the header line. Then
  "In all 18,200 bags were landed" gets `(total of column E) is gone`, in a sheet of three columns.
- So it does for "In all 492.5 t were landed" and `Hold,Net / 1,12.5 t / 2,480`, after one save with
  only the header.

**5. Words in other rows make an untouched cell vanish.**
- Input: `Hold,Bags,Wet / 1,500,12 / 2,600,0 / 3,700,0`, and "Hold 1 had 12 wet bags." Change both
  zeros to "none", or to "not yet counted".
- Right: ok, since its cell is there and still holds 12.
- It says `source vanished: 12`, over `C2 (Hold 1, Wet 12, Wet) is 12`. If 12 becomes 15, it doesn't
  say "should be 15". Four lines such as `Signed,J Smith` under three holds do the same to Bags.

**6. A deleted blank row's figure is handed to the sheet's total.**
- Input: `Hold,Bags / 1,2238 / ,9300 / 2,6842 / ,18380`, and "Hold 1 had a lift of 9,300 bags." Then
  save `Hold,Bags / 2,6842 / 1,2238 / ,9080`, which deletes that row and moves hold 2 up.
- Right: source vanished (rules 3 and 14), which it says if the row was typed as `1,9300`.
- It says `stale: 9,300 should be 9,080`, which is the total of both holds.

**7. Dropping a header's unit brings back an older one.**
- Input: `Hold,Net (kg) / 1,412500 / 2,96300`, and "Hold 1 gave 412.5 t." Save it as
  `Hold,Net (t) / 1,412.5 / 2,96.3`, which is ok. Then change only the header, to `Net`.
- Right: ok. NOTES.md says that later edits don't change the unit of a bare number that they leave
  alone.
- It says `stale: 412.5 t should be 0.4 t`.

### For the owner to decide

Each of these follows README.md or NOTES.md, and I saw each happen.

A wrong figure passes, with exit code 0:
- **A new blank row is taken for the total by one small count.** Add `,4890,1` to `Hold,Bags,Wet /
  1,4210,1 / ,3980,0 / 2,5120,0`. Its 1 equals the sum of Wet, so "Hold 2 gave 5,120 bags" stays ok,
  even after that 1 is changed and more rows follow. Should the other columns have to add up too?
- **A number that can't be read is left out of its total.** Add `3,300*` or `3,1 300` to
  `Hold,Bags / 1,500 / 2,1200`, and "In all 1,700 bags" stays ok. Only `--all` mentions the cell.
  Should that be a warning?
- **Changing what a figure counts keeps its link.** "12 wet bags" reworded to "12 torn bags" stays ok
  though 31 were torn. So does "by night" to "by day", "Hold 1 gave 8,190" to "Hold 2 gave 8,190", and
  a move under another hold's heading. Should a link that the new words rule out be flagged?
- **Under "Cargo hold", holds 1 and 2 are counts,** so nothing is taken from above, and the ticket's
  "Hold 1 gave 4,890 bags by night" still passes.
- A new row for "Rcie" is left out of the rice, and one for "Total Energies" out of the column's total.
- "Hold 1 gave 500 bags", typed while hold 1 had one row, stays ok when it gets a second.
- "500 wet bags" passes by a Bags cell, and "Hold 2 had 21 wet bags" by the total of Wet.
- "Item 2 had 7" passes when item 2 goes to 9 as item 1 goes to 7.
- A flagged figure that's deleted in one save and mistyped in the next only has no source.

A right figure is called stale, or isn't watched:
- **Lines under the total join the last hold.** Add `Total,,18200 / ,B/L quantity,18250` to the
  ticket's sheet, and hold 2's 10,010 "should be 28,260". If they're there from the start, "In all
  18,200" is linked to the Total cell, and stays ok when a shift is corrected. Should the sheet's own
  total end the last hold?
- A subtotal with no label doubles its hold. So does `,Sum,8190` once its hold is typed out as
  `1,Sum,8190`, though the ticket says that typing labels out flags nothing.
- A page's title in mid-sheet, or a header that's repeated in capitals, is taken for the hold of the
  blank rows below it.
