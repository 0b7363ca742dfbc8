# Notes

## Open questions about the spec
- **Which file formats?** The spec names none. A report is plain text or Markdown, in English, and a
  tally sheet is CSV or TSV. Word and Excel files are refused, with a message that says so.
- **What happens to an uncertain figure when only some of its possible sources change?** It isn't
  known to be stale, so it's listed as "maybe stale", with what each source would have it show.
- **How does a warning end, if the link was wrong or the source is gone for good?** The spec doesn't
  say. The user can have that one figure linked afresh.

## Rules that must always hold
1. My report and my tally sheets are never edited.
2. A figure is called stale when its source, rounded the same way, now reads differently, and only
   then. The figure that I'm told to write is that reading.
3. If a figure's source vanishes, I'm told, for as long as it's gone.
4. If several sources are equally likely, the figure is marked uncertain. None is picked for me.
5. Moving rows, or moving and rewording sentences, doesn't lose a link or hand it to another row.
6. Stopping the program, or a crash, doesn't lose the links that it has saved.
