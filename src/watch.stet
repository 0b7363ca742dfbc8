// Follows the files as they're saved, and prints what's new.
import io
import tasks
import ./alarm { Alarm, Place }
import ./inputs { Inputs }
import ./listing { Finding }
import ./store { Refreshed }

// What the user has been told. Positions are left out, since they shift with every edit.
type News { warnings: List<Text> = [], linked: Set<Text>? = none, summary: Text = "" }

// Returns what to print, which is nothing if the user knows it all. Otherwise it's every warning,
// so that the last thing on the screen is always the whole list, and each newly linked figure.
fn News.tell(edit self, refreshed: Refreshed, report_name: Str) -> Text {
  claim result == "" or listing.lists_warnings(result, refreshed.ledger, report_name)

  // It's only silent about warnings that it has already given.
  claim every finding in listing.findings(refreshed.ledger) {
    if finding.needs_attention() { @warnings.has(finding.gist) }
  }

  claim if result == "" { @warnings == old @warnings }

  all = listing.findings(refreshed.ledger)
  warnings = refreshed.problems
    + all.filter(finding => finding.needs_attention()).map(finding => finding.gist)
  shown = all.filter(finding => {
    finding.needs_attention()
      or finding.status is :current and @linked is some(known) and not known.has(finding.gist)
  })

  summary = listing.summary(all)
  is_news = warnings != @warnings
    or summary != @summary
    or shown.any(finding => not finding.needs_attention())
  linked = Set.of(all.filter(finding => finding.status is :current).map(finding => finding.gist))
  self = News { warnings, linked, summary }
  if not is_news { return "" }
  listing.page(refreshed.ledger, report_name, all, shown, refreshed.problems)
}

const divider = "-".repeat(40)

// Runs until it's canceled. It fails only if its first look does, or its output is lost.
pub fn run(files: Inputs, places: [Place]) {
  // Whatever there is to tell is printed before it waits again.
  claim before Alarm.wait(_, _) {
    not (last store.refresh returned _)
      or last News.tell returned news
        and (news == "" or last io.write_stdout(out) returned _ and out.ends_with(news))
  }

  var news = News {}, last_failure: Text? = none, is_first = true, named = Set<Text>()
  while not tasks.is_canceled() {
    alarm = Alarm.set(places)
    var failure: Text? = none
    text = {
      refreshed = store.refresh(files)
      inputs.name_passed_over(refreshed.passed_over.filter(path => not named.has(path)))
      named.extend(refreshed.passed_over)
      news.tell(refreshed, files.report.display())
    } catch e {
      if is_first or tasks.is_canceled() { fail e }
      failure = e.message
      news.summary = ""
      if failure == last_failure {
        ""
      } else {
        listing.safe_line("Still watching, but can't check: {e.message}")
      }
    }

    if text != "" {
      io.write_stdout(if is_first { text } else { "{divider}\n{text}" })
    }

    (last_failure, is_first) = (failure, false)
    alarm.wait(is_retry: last_failure is not none)
  }
}
