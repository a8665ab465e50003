// Lays out the comparison, with a column for each policy.
import sorted
import unicode { Align }
import ./calendar { minutes_per_day }
import ./desk { Team }
import ./study { Comparison, Study, Summary, Tally }

// A shift that works this much of its time has a queue that hardly ever empties.
const too_busy_percent = 95

// What a cell shows when there's nothing to measure.
const no_figure = "-"

pub fn render(study: Study, comparison: Comparison) -> Text {
  summaries = comparison.summaries
  baseline = summaries[0]
  var sheet = Sheet { summaries }
  sheet.rows.push([""] + summaries.map(summary => "{summary.policy}"))
  sheet.add_resolution(baseline)
  sheet.add_waiting()
  sheet.add_promises(study)
  sheet.add_regions(study)
  sheet.add_costs()
  sheet.add_time_busy(study, comparison.staffed_by_shift)
  sheet.add_backlog()

  parts: List<Text> = [
    introduction(study, baseline),
    unicode.format_table(sheet.rows, [Align.left] + summaries.map(_ => Align.right)),
    unicode.format_table(
      summaries.map(summary => ["{summary.policy}", "{summary.policy.meaning}"]),
      [],
    ),
    warnings(study, comparison),
  ]

  parts.filter(part => not part.is_empty()).join("\n")
}

fn introduction(study: Study, summary: Summary) -> Text {
  all = summary.all
  runs = summary.by_run.size.with_noun("run", "runs")
  length = study.period.minutes() / minutes_per_day
  counts = [
    ("Tickets", all.tickets()),
    ("Replies", all.replies),
    ("Escalations", all.escalations),
    ("Reopenings", all.reopenings),
  ]

  "{runs} of {length} days from {study.desk.starts}, with seed {study.seed}. "
    + "Each policy got the same work.\n"
    + counts.map(((label, count)) => "{label}: {count.with_commas()}.").join(" ")
    + "\n"
}

type Sheet { summaries: [Summary], rows: List<List<Text>> = [] }

fn Sheet.heading(edit self, title: Str) {
  if @rows.size > 1 { @rows.push([]) }
  @rows.push([title])
}

fn Sheet.row(edit self, label: Str, cell: fn(Summary) -> Text) {
  @rows.push(["  {label}"] + @summaries.map(cell))
}

fn Sheet.add_resolution(edit self, baseline: Summary) {
  @heading("Days to resolution")
  @row("mean", summary => fixed(mean_life(summary.all)))
  @row("median", summary => fixed(life_quantile(summary.all, 0.5)))
  @row("9 in 10 within", summary => fixed(life_quantile(summary.all, 0.9)))
  @heading("Mean against {baseline.policy}")
  @row("best run", summary => signed(changes(summary, baseline).min_by(days => days)))
  @row("worst run", summary => signed(changes(summary, baseline).max_by(days => days)))
}

// How much longer tickets took than under the baseline, in each run that had any.
fn changes(summary: Summary, baseline: Summary) -> List<F64> {
  var differences = List<F64>()
  if summary.policy == baseline.policy { return differences }

  for index, run in summary.by_run {
    if mean_life(run) is some(days) and mean_life(baseline.by_run[index]) is some(baseline_days) {
      differences.push(days - baseline_days)
    }
  }

  differences
}

fn Sheet.add_waiting(edit self) {
  @heading("Mean days waiting on")
  @row("the customer", summary => fixed(mean_days(summary.all.with_customer, summary.all)))
  @row("the desk", summary => fixed(mean_days(summary.all.with_desk, summary.all)))
  @row("the engineers", summary => fixed(mean_days(summary.all.with_engineers, summary.all)))
}

fn Sheet.add_promises(edit self, study: Study) {
  @heading("Missed promises")
  @row(
    "in all runs",
    summary => (summary.all.late_replies + summary.all.late_resolutions).with_commas(),
  )
  @row("of replies", summary => percent(summary.all.late_replies, summary.all.replies))
  @row(
    "of resolutions",
    summary => percent(summary.all.late_resolutions, summary.all.promised_resolutions),
  )
  @heading("Tickets with any miss")
  for index, priority in study.desk.priorities {
    @row(priority.name, summary => {
      tally = summary.by_priority[index]
      percent(tally.let_down, tally.tickets())
    })
  }
}

fn Sheet.add_regions(edit self, study: Study) {
  @heading("Mean days by region")
  for index, region in study.desk.regions {
    @row(region.name, summary => fixed(mean_life(summary.by_region[index])))
  }
}

fn Sheet.add_costs(edit self) {
  @heading("Cost per ticket")
  @row("handovers", summary => fixed(ratio(summary.all.handovers, summary.all.tickets())))
  @row(
    "minutes rereading",
    summary => fixed(ratio(summary.all.rereading, summary.all.tickets()), 1),
  )
}

fn Sheet.add_time_busy(edit self, study: Study, staffed_by_shift: [Int]) {
  @heading("Time spent busy")
  for index, shift in study.desk.shifts {
    @row(shift.name, summary => percent(summary.worked_by_shift[index], staffed_by_shift[index]))
  }
}

fn Sheet.add_backlog(edit self) {
  @heading("Backlog per run")
  @row("open at the end", summary => fixed(ratio(summary.open_at_end, summary.by_run.size), 1))
}

fn warnings(study: Study, comparison: Comparison) -> Text {
  lines = busy_warnings(study, comparison) + overload_warnings(study, comparison)
  if lines.is_empty() { return "" }

  lines + "A queue that never empties keeps growing, so more months may show longer waits.\n"
}

fn is_too_busy(worked: Int, staffed: Int) -> Bool { 100 * worked > too_busy_percent * staffed }

fn busy_warnings(study: Study, comparison: Comparison) -> Text {
  var lines = ""
  for index, shift in study.desk.shifts {
    var policies = List<Text>()
    for summary in comparison.summaries {
      if is_too_busy(summary.worked_by_shift[index], comparison.staffed_by_shift[index]) {
        policies.push(summary.policy.title)
      }
    }

    if not policies.is_empty() {
      lines.add("{shift.name} is over {too_busy_percent}% busy under {policies.join(", ")}.\n")
    }
  }

  lines
}

fn overload_warnings(study: Study, comparison: Comparison) -> Text {
  var lines = ""
  runs = comparison.runs
  for team in Team.all {
    for excess in comparison.demand.overloads(study.desk, team, comparison.staffed_by_shift) {
      kind = if excess.skill is some(skill) { "{skill} work" } else { "work" }
      lines.add(
        "Too much {kind} for the {team.name}: {hours_a_run(excess.work, runs)} hours a run, "
          + "with {hours_a_run(excess.staffed, runs)} to do it in.\n"
      )
    }
  }

  lines
}

// To the nearest hour, with halves rounded up.
fn hours_a_run(minutes: Int, runs: Int) -> Text {
  ((minutes + 30 * runs) / (60 * runs)).with_commas()
}

fn ratio(part: Int, whole: Int) -> F64? {
  if whole == 0 { none } else { F64(part) / F64(whole) }
}

fn mean_days(minutes: Int, tally: Tally) -> F64? {
  ratio(minutes, tally.tickets() * minutes_per_day)
}

fn mean_life(tally: Tally) -> F64? { mean_days(tally.lives.sum(), tally) }

fn life_quantile(tally: Tally, fraction: F64) -> F64? {
  days = tally.lives.map(minutes => F64(minutes) / F64(minutes_per_day))
  (try sorted.quantiles(days, [fraction]))[0]
}

fn fixed(figure: F64?, places: u8 = 2) -> Text {
  number = figure else return no_figure
  number.to_fixed(places)
}

fn signed(figure: F64?) -> Text {
  if figure is some(number) and number > 0.0 { "+{fixed(number)}" } else { fixed(figure) }
}

fn percent(part: Int, whole: Int) -> Text {
  share = ratio(part, whole) else return no_figure
  "{fixed(100.0 * share, 1)}%"
}
