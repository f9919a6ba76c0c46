// Writes a plan for people to read.
import unicode { Align }
import ./fleet { Fleet, Task, Weekday }
import ./outcome { Outcome, Visit }
import ./rules { Plan, bays_at_night }

const days_per_grid = 7

pub fn text(plan: Plan, outcome: Outcome) -> Text {
  fleet = plan.fleet
  sections = [
    summary(fleet, outcome),
    uncovered_duties(fleet, outcome),
    stand_downs(fleet, outcome),
    assignments(plan),
    empty_runs(fleet, outcome),
    visits(fleet, outcome),
    unused_mileage(fleet, outcome),
    closing_counters(fleet, outcome),
  ]

  sections.join("\n")
}

fn summary(fleet: Fleet, outcome: Outcome) -> Text {
  duties = fleet.days[..fleet.month_days].sum(day => day.duties.size)
  empty_km = outcome.empty_runs.sum(run => run.km)
  "Plan for {fleet.days[0].date.year_month()}: "
    + "{duties - outcome.uncovered.size} of {duties} duties covered, "
    + "{all_visits(outcome).size.with_noun("workshop visit", "workshop visits")}, "
    + "{empty_km} km run empty\n"
}

// A date's checks follow its other visits.
fn all_visits(outcome: Outcome) -> List<Visit> {
  (outcome.visits + outcome.checks).sorted_by(visit => visit.day)
}

fn uncovered_duties(fleet: Fleet, outcome: Outcome) -> Text {
  section("Uncovered duties", ["Date", "Duty", "From", "To"], ["km"], outcome.uncovered, gap => {
    duty = fleet.duties[gap.duty]
    stations = fleet.network.names
    [fleet.date_text(gap.day), duty.name, stations[duty.from], stations[duty.to], "{duty.km}"]
  })
}

fn stand_downs(fleet: Fleet, outcome: Outcome) -> Text {
  section("Trains stood down", ["Train", "Needs", "From", "To"], [], outcome.stand_downs, idle => [
    fleet.trains[idle.train].name,
    fleet.inspections[idle.inspection].name,
    fleet.date_text(idle.first_day),
    fleet.date_text(idle.last_day),
  ])
}

fn assignments(plan: Plan) -> Text {
  var grids = List<Text>()
  for start in 0..plan.fleet.month_days by days_per_grid {
    grids.push(grid(plan, start, min(start + days_per_grid, plan.fleet.month_days)))
  }

  checks = if plan.fleet.has_checks() { ", +name is a check that night" } else { "" }
  "Assignments ([name] is an inspection, . is spare, > is an empty run that evening{checks})\n"
    + grids.join("\n")
}

// A row for each train, and a column for each day in `start..end`.
fn grid(plan: Plan, start: Size, end: Size) -> Text {
  fleet = plan.fleet
  var rows = List<List<Text>>()
  rows.push(grid_row("Train", start, end, day => {
    date = fleet.days[day].date
    "{Weekday.on(date).label} {date.day}"
  }))

  for id, train in fleet.trains {
    rows.push(grid_row(train.name, start, end, day => {
      turn = plan.turns[id][day]
      var label = task_label(fleet, turn.task)
      if plan.roster(id).empty_km(day) > 0 { label += ">" }
      if turn.check is some(check) { label += "+{fleet.inspections[check].name}" }
      label
    }))
  }

  rows.push(grid_row("Bays", start, end, day => {
    "{plan.turns.count(turns => turns[day].task is :visit(_, _))}/{fleet.days[day].bays}"
  }))

  if fleet.has_checks() {
    rows.push(
      grid_row(
        "Night",
        start,
        end,
        day => "{bays_at_night(plan.turns, day)}/{fleet.days[day].bays}",
      )
    )
  }

  unicode.format_table(rows, [])
}

fn grid_row(heading: Str, start: Size, end: Size, cell: fn(Size) -> Text) -> List<Text> {
  var row: List<Text> = [heading]
  for day in start..end { row.push(cell(day)) }
  row
}

fn task_label(fleet: Fleet, task: Task) -> Text {
  match task {
    :spare => "."
    :duty(duty) => fleet.duties[duty].name
    :visit(inspection, _) => "[{fleet.inspections[inspection].name}]"
  }
}

fn empty_runs(fleet: Fleet, outcome: Outcome) -> Text {
  section("Empty runs", ["Evening of", "Train", "From", "To"], ["km"], outcome.empty_runs, run => [
    fleet.date_text(run.day),
    fleet.trains[run.train].name,
    fleet.network.names[run.from],
    fleet.network.names[run.to],
    "{run.km}",
  ])
}

fn visits(fleet: Fleet, outcome: Outcome) -> Text {
  labels: [Str] = ["From", "To", "Train", "Inspection"]
  section(
    "Workshop visits",
    labels,
    ["Run km", "Unused km", "Unused days"],
    all_visits(outcome),
    visit => {
      inspection = fleet.inspections[visit.inspection]

      // The train's last chance to run was the day of a check, or the day before it went in.
      last_chance = if inspection.is_check() { Int(visit.day) } else { visit.day - 1 }
      [
        fleet.date_text(visit.day),
        fleet.date_text(last_chance + inspection.workshop_days),
        fleet.trains[visit.train].name,
        inspection.name,
        "{visit.counter.km}",
        number_or_dash(inspection.km_left(visit.counter)),
        number_or_dash(inspection.days_left(visit.counter, last_chance)),
      ]
    },
  )
}

fn unused_mileage(fleet: Fleet, outcome: Outcome) -> Text {
  var rows = List<List<Text>>()
  for id, inspection in fleet.inspections {
    limit = inspection.limit_km else continue
    made = all_visits(outcome).filter(visit => visit.inspection == id)
    if made.is_empty() { continue }

    // A train that began the month past the limit left nothing unused.
    unused = made.sum(visit => max(limit - visit.counter.km, 0))
    percent = 100.0 * F64(unused) / F64(limit * made.size)
    rows.push([inspection.name, "{made.size}", "{unused}", "{percent.to_fixed(1)}%"])
  }

  section("Mileage left unused", ["Inspection"], ["Visits", "km", "Of the limit"], rows, row => row)
}

fn closing_counters(fleet: Fleet, outcome: Outcome) -> Text {
  var rows = List<List<Text>>()
  for id, closing in outcome.closing {
    station = fleet.network.names[closing.station]
    for kind, counter in closing.counters {
      done = fleet.date_text(counter.done_on)
      rows.push([
        fleet.trains[id].name,
        station,
        fleet.inspections[kind].name,
        done,
        "{counter.km}",
      ])
    }
  }

  section(
    "At the month's end",
    ["Train", "Station", "Inspection", "Done"],
    ["km"],
    rows,
    row => row,
  )
}

// A titled table with a row for each item. The columns of `numbers` come last, aligned right.
fn section<T>(
  title: Str,
  labels: [Str],
  numbers: [Str],
  items: [T],
  cells: fn(T) -> List<Text>,
) -> Text {
  if items.is_empty() { return "{title}: none\n" }
  header: List<Text> = labels.map(label => "{label}") + numbers.map(label => "{label}")
  alignments = labels.map(_ => Align.left) + numbers.map(_ => Align.right)
  "{title}\n{unicode.format_table([header] + items.map(cells), alignments)}"
}

fn number_or_dash(number: Int?) -> Text {
  if number is some(value) { "{value}" } else { "-" }
}
