# stalefig

Watches a written report and the tally sheets behind it. It works out which cell or column total
each figure came from, and when a source changes, it lists the outdated sentences with the figures
that they should now show. It never edits the report or the sheets.

The report is plain text or Markdown, in English. The sheets are CSV or TSV files, or folders of
them. It runs on Linux.

## Try it

    stet build
    cp tmp/main tmp/stalefig && cp -r demo/. tmp/demo && cd tmp/demo
    ../stalefig watch report.md .

Now edit and save any file in tmp/demo. If hold 1's weight in weights.csv goes from 1243700 to
1241950, the listing begins:

    Hold 1 discharged 1,243.7 t of rice in 24,874 bags.
      report.md:7:19: stale: 1,243.7 t should be 1,242.0 t
        weights.csv D2 (Hold 1, Rice, Net weight (kg)) is 1241950

| Command | What it does |
|-|-|
| `stalefig watch REPORT SHEETS...` | Whenever a save brings news, prints every warning and each newly linked figure. Ctrl-C stops it. |
| `stalefig check REPORT SHEETS...` | Looks once. `--all` lists every figure with its source. It exits with 1 if a figure is outdated or a sheet can't be read, and with 2 if it couldn't check. |
| `stalefig relink REPORT SHEETS... --at 7:19` | Links that figure afresh, if its link is wrong or its source is gone for good. |

The links are kept in REPORT.links, beside the report. Start while the figures still agree with the
sheets: one that was outdated before the first run has nothing to be linked to.

A figure isn't linked to a row or column when its words name another one in its place. A whole number
below 100 isn't watched until its sentence says what it counts: by its column ("9 were torn"), by
what its row is ("9 of the maize"), by packages and a row ("9 bags in hold 2") or by a unit ("96 t").
Its headings and the sentence before may say so too. This is still a guess, and a chance word can
still link it, as "the maize took 9 days" would be. A link that a figure already has is kept, so use
`relink` on one that's wrong.

| A figure is | When |
|-|-|
| ok | its source, rounded the same way, still reads the same |
| stale | its source reads differently |
| uncertain | it has several equally likely sources. Name its row or column in the sentence to settle it |
| maybe stale | it's uncertain, and only some of those sources read differently |
| source vanished | its row, column or sheet is gone, or its cell no longer holds that kind of number |
| no source | nothing in the sheets that its words allow gives it, so it isn't watched |

## What's proved

Given a figure's links, and the values that were read from the sheets:

- A figure is flagged exactly when one of its sources has vanished or no longer gives it. It's
  called stale exactly when none has vanished and none gives it.
- A vanished source always gets the verdict "source vanished", even if it's one of many.
- The number that it should show is the source's, converted exactly and rounded as the figure was.
- A figure is uncertain exactly when it has several links. Of the sources that were ranked, all that
  tie for first are linked, and no other.
- Weighing a linked figure's sources again, after it's reworded, always leaves it with a link.
  Recognizing it in the new words is only tested.

It's also proved that the program's only call that writes a file is the one that saves REPORT.links.

## What's only tested

Reading the report and the sheets, the sizes of units, adding up columns, finding, ruling out
and ranking sources, and following rows and sentences are only tested, as are the listing and the
watching.
Which source a figure came from is a guess from its value and the words near it, so look over
`check --all` before you sign a report.

src/model.tests compares random editing sessions with a model, and src/mislinks.tests draws figures
that have another cell's number. src/main.tests tries crashes, power cuts and runs at the same time.
The scripts in test/ use real inotify, and a sheet of 50,000 rows.
