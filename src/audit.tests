// Plans generated fleets, and replays the printed report against the words of the spec. The replay
// knows only the generated values and the report's text, and calls nothing of the program's.
import random { Rng }
import time
import ./fleet { Fleet }
import ./outcome { Outcome }
import ./planner
import ./report
import ./samples { Sample }

// The workshop is at the first station.
const stations: List<Text> = ["W", "V", "X", "Y", "Z"]
const classes: List<Text> = ["a", "b"]
const weekdays: List<Text> = ["Mon", "Tue", "Wed", "Thu", "Fri", "Sat", "Sun"]

pub data Track { from: Text, to: Text, km: Int }

// Any inspection. It's done overnight if its `length` is 0, and `includes` has just those that its
// row names.
pub data Check { km: Int?, days: Int?, length: Int, includes: List<Size> = [] }

// A blank `class` or `weekday` stands for all of them.
pub data Job { from: Text, to: Text, km: Int, class: Text = "", weekday: Text = "" }

// `km` and `done` have an entry for each check. A train is in a bay for `inside` until its `done`.
pub data Unit { class: Text, at: Text, km: List<Int>, done: List<Int>, inside: Size? = none }

pub data Promise { day: Int, job: Size, unit: Size }

// `bays` gives the day of each change, and the bays from then on. Day 0 is the first of `month`.
pub data World {
  month: time.YearMonth,
  tracks: List<Track>,
  checks: List<Check>,
  jobs: List<Job>,
  units: List<Unit>,
  bays: List<(Int, Int)>,
  pins: List<Promise> = [],
}

// Distances are in round hundreds, so that trains often land exactly on a limit.
pub fn World.new(seed: u32) -> World {
  var rng = random.new(seed)
  month = time.YearMonth { year: rng.between(2027, 2032), month: rng.between(1, 12) }
  places = stations[..rng.between(2, stations.size)]
  tracks = random_tracks(edit rng, places)
  var checks = List.filled_by(rng.below(4), _ => {
    limits = rng.below(4)
    Check {
      km: if limits == 0 { none } else { 100 * rng.between(1, 40) },
      days: if limits == 1 { none } else { rng.between(1, 40) },
      length: rng.between(1, 4),
    }
  })

  jobs = List.filled_by(rng.below(6), _ => Job {
    from: places[rng.below(places.size)],
    to: places[rng.below(places.size)],
    km: 100 * rng.between(1, 6),
    class: if rng.chance(0.5) { "" } else { classes[rng.below(2)] },
    weekday: if rng.chance(0.2) { weekdays[rng.below(7)] } else { "" },
  })

  bays = List.filled_by(11, week => (7 * week, rng.below(3)))
  var units = List.filled_by(rng.below(7), _ => random_unit(edit rng, places, checks))
  if units.size > 0 and checks.size > 0 and checks[0].length > 1 and bays[0].1 > 0 {
    edit first = units[0]
    (first.at, first.inside) = ("W", 0)
    (first.km[0], first.done[0]) = (0, rng.below(checks[0].length - 1))
  }

  if rng.chance(0.5) {
    for c, edit rule in checks {
      if rng.chance(0.6) and not units.any(unit => unit.inside == c) { rule.length = 0 }
    }
  }

  if rng.chance(0.5) { add_includes(edit rng, edit checks) }
  World { month, tracks, checks, jobs, units, bays }
}

// Adds pins at random, for the month and the days around it. Many of them can't be kept.
pub fn World.with_pins(self, seed: u32) -> World {
  var rng = random.new(seed), pins = List<Promise>()
  if @jobs.is_empty() or @units.is_empty() { return self }
  for _ in 0..rng.below(60) {
    (day, job, unit) = (rng.between(-5, 70), rng.below(@jobs.size), rng.below(@units.size))
    if @runs_on(@jobs[job], day)
        and not pins.any(pin => pin.day == day and (pin.job == job or pin.unit == unit)) {
      pins.push(Promise { day, job, unit })
    }
  }

  World { ..self, pins }
}

// Each may include those before it in some order of length, which isn't the order of the rows.
fn add_includes(edit rng: Rng, edit checks: [Check]) {
  var order = List.filled_by(checks.size, c => Size(c))
  rng.shuffle(edit order)
  order.sort_by(c => checks[c].length)
  for at, c in order {
    checks[c].includes = order[..at].filter(_ => rng.chance(0.6))
  }
}

// A tree joins all the places. The other tracks make shortcuts, detours, twins and loops.
fn random_tracks(edit rng: Rng, places: [Text]) -> List<Track> {
  var ends = List<(Size, Size)>()
  for place in 1..places.size { ends.push((place, rng.below(place))) }
  for _ in 0..rng.below(6) { ends.push((rng.below(places.size), rng.below(places.size))) }
  rng.shuffle(edit ends)
  ends.map(((from, to)) => Track {
    from: places[from],
    to: places[to],
    km: 100 * rng.between(1, 4),
  })
}

// Some trains begin past a limit.
fn random_unit(edit rng: Rng, places: [Text], checks: [Check]) -> Unit {
  Unit {
    class: classes[rng.below(2)],
    at: places[rng.below(places.size)],
    km: checks.map(rule => 100 * rng.below((rule.km else 1000) / 100 + 2)),
    done: checks.map(rule => -rng.between(1, (rule.days else 10) + 1)),
  }
}

fn World.month_days(self) -> Size { @month.last_day().day }

fn World.date(self, day: Int) -> Text {
  "{@month.first_day().plus_days(day) else panic("it's near")}"
}

// 1 January 2024 was a Monday.
fn World.weekday(self, day: Int) -> Text {
  monday = time.Date { year: 2024, month: 1, day: 1 }
  weekdays[(time.days_between(monday, @month.first_day()) + day) % 7]
}

fn World.runs_on(self, job: Job, day: Int) -> Bool {
  job.weekday == "" or job.weekday == @weekday(day)
}

fn World.bays_on(self, day: Size) -> Int {
  (@bays.last_where(((from, _)) => from <= day) else panic("the first change is early enough")).1
}

fn cell(number: Int?, blank: Str = "") -> Text {
  if number is some(n) { "{n}" } else { blank }
}

pub fn World.sample(self) -> Sample {
  var sample = Sample {
    workshop: "",
    lines: @tracks.map(track => "{track.from},{track.to},{track.km}").join(";"),
    inspections: "",
    trains: "",
    counters: "",
    duties: "",
    pins: @pins.map(pin => "{@date(pin.day)},{pin.job},T{pin.unit}").join(";"),
  }

  for (day, bays) in @bays { sample.workshop += "W,{@date(day)},{bays};" }
  for c, rule in @checks {
    sample.inspections += "{c},{cell(rule.km)},{cell(rule.days)},{rule.length}"
    if @checks.any(other => not other.includes.is_empty()) {
      sample.inspections += ",{rule.includes.map(other => "{other}").join(" ")}"
    }

    sample.inspections += ";"
  }

  for j, job in @jobs {
    sample.duties += "{j},{job.from},{job.to},{job.km},{job.class},{job.weekday};"
  }

  for u, unit in @units {
    sample.trains += "T{u},{unit.class},{unit.at};"
    for c, km in unit.km { sample.counters += "T{u},{c},{km},{@date(unit.done[c])};" }
  }

  sample
}

pub fn World.fleet(self) -> Fleet { @sample().fleet(@month) }

// The rows of one of the report's tables, with single spaces between their cells.
fn rows_under(printed: Str, title: Str) -> List<Text> {
  (_, some(rest)) = printed.cut_text("\n{title}\n") else return []
  rest.cut_text("\n\n").0.lines()[1..].map(line => line.words().list().join(" "))
}

// A row's cells in the assignments, from all of the weeks.
fn cells_of(printed: Str, heading: Str) -> List<Text> {
  grids = printed.cut_text("\nEmpty runs").0.cut_text("\nAssignments").1 else panic("it's printed")
  var cells = List<Text>()
  for line in grids.lines() {
    if not line.starts_with("{heading} ") { continue }
    for word in line.words().list()[1..] { cells.push(word) }
  }

  cells
}

// Any run has to stay within the limits, and leave enough to get to the workshop.
fn World.travel(self, edit unit: Unit, day: Int, km: Int, to: Str) {
  unit.at = to
  for c, rule in @checks {
    unit.km[c] += km
    if rule.km is some(limit) { expect unit.km[c] + @km_between(to, "W") <= limit }
    if rule.days is some(limit) { expect day - unit.done[c] <= limit }
  }
}

fn World.finish(self, edit unit: Unit, c: Size, day: Int) {
  (unit.km[c], unit.done[c]) = (0, day)
  for other in @checks[c].includes { @finish(edit unit, other, day) }
}

fn World.km_between(self, from: Str, to: Str) -> Int {
  @shortest(from, to, []) else panic("the tracks join every place")
}

// Tries every route that passes no station twice.
fn World.shortest(self, from: Str, to: Str, passed: [Text]) -> Int? {
  if from == to { return 0 }
  var lengths = List<Int>()
  for track in @tracks {
    next = if track.from == from {
      track.to
    } else if track.to == from {
      track.from
    } else {
      continue
    }

    if next != from
        and not passed.has(next)
        and @shortest(next, to, passed + ["{from}"]) is some(rest) {
      lengths.push(track.km + rest)
    }
  }

  lengths.min()
}

// What the replay expects the report to list. `unused_km` has a check and its km for each visit,
// and `nights` a day for each night that a train spends in a bay.
// Each row of `visits` follows what it's sorted by: its day, whether it's overnight, and its train.
data Expected {
  uncovered: List<Text> = [],
  stand_downs: List<Text> = [],
  empty_runs: List<Text> = [],
  visits: List<(Int, Bool, Int, Text)> = [],
  closing: List<Text> = [],
  unused_km: List<(Size, Int)> = [],
  nights: List<Int> = [],
  duty_count: Int = 0,
  empty_km: Int = 0,
}

// Follows one train through the month, and returns it as it ends up.
fn World.replay(self, printed: Str, u: Size, edit expected: Expected) -> Unit {
  var unit = copy @units[u], stuck_days = @checks.map(_ => List<Int>())
  expect cells_of(printed, "T{u}").size == @month_days()
  empty_runs = rows_under(printed, "Empty runs")
  for day, whole_cell in cells_of(printed, "T{u}") {
    (marked, overnight) = whole_cell.cut('+')
    task = marked.trim_suffix(">")
    if unit.inside is some(c) {
      expect task == "[{c}]" and unit.at == "W"
    } else if task.to_int() is some(j) {
      job = @jobs[j]
      expect unit.at == job.from and (job.class == "" or job.class == unit.class)
      expect not @pins.any(pin => pin.day == day and pin.job == j and pin.unit != u)
      @travel(edit unit, day, job.km, job.to)
    } else if task != "." {
      c = task.trim_prefix("[").trim_suffix("]").to_int() else panic("it's an inspection")
      expect @checks[c].length > 0
      @list_visit(unit, u, c, day, edit expected)
      (unit.inside, unit.km[c], unit.done[c]) = (c, 0, day + @checks[c].length - 1)
    }

    if unit.inside is some(c) and unit.done[c] == day {
      unit.inside = none
      @finish(edit unit, c, day)
    }

    runs = empty_runs.filter(run => run.starts_with("{@date(day)} T{u} "))
    expect runs.size == if marked.ends_with(">") { 1 } else { 0 }
    for run in runs {
      to = run.words().list()[3]
      km = @km_between(unit.at, to)
      expect km > 0
      expected.empty_runs.push("{@date(day)} T{u} {unit.at} {to} {km}")
      expected.empty_km += km
      @travel(edit unit, day, km, to)
    }

    for c in 0..@checks.size {
      if task != "." or not runs.is_empty() or not @is_stuck(unit, c, day) { continue }
      stuck_days[c].push(day)

      // A train is only stuck outside the depot if it began that way.
      expect unit.at == "W" or any other in 0..@checks.size { @is_stuck(@units[u], other, 0) }
    }

    if overnight is some(name) {
      c = name.to_int() else panic("it's one inspection")
      expect @checks[c].length == 0 and unit.inside is none
      @list_visit(unit, u, c, day, edit expected)
      @finish(edit unit, c, day)
    }

    if overnight is not none or unit.inside is not none { expected.nights.push(day) }
  }

  for c, days in stuck_days {
    expected.closing.push("T{u} {unit.at} {c} {@date(unit.done[c])} {unit.km[c]}")
    for (first, last) in spells(days) {
      expected.stand_downs.push("T{u} {c} {@date(first)} {@date(last)}")
    }
  }

  unit
}

fn World.list_visit(self, unit: Unit, u: Size, c: Size, day: Int, edit expected: Expected) {
  expect unit.at == "W"
  rule = @checks[c]
  (last_day, first_unused) = if rule.length == 0 {
    (day, day + 1)
  } else {
    (day + rule.length - 1, day)
  }

  unused_km = cell(rule.km.map(limit => limit - unit.km[c]), "-")
  unused_days = cell(rule.days.map(limit => unit.done[c] + limit + 1 - first_unused), "-")
  if rule.km is some(limit) { expected.unused_km.push((c, max(limit - unit.km[c], 0))) }
  row = "{@date(day)} {@date(last_day)} T{u} {c} {unit.km[c]} {unused_km} {unused_days}"
  expected.visits.push((day, rule.length == 0, u, row))
}

// The first and last of each run of consecutive days.
fn spells(days: [Int]) -> List<(Int, Int)> {
  lasts = days.filter(day => not days.has(day + 1))
  firsts = days.filter(day => not days.has(day - 1))
  List.filled_by(firsts.size, at => (firsts[at], lasts[at]))
}

fn World.is_stuck(self, unit: Unit, c: Size, day: Int) -> Bool {
  (@checks[c].km is some(km) and unit.km[c] + @km_between(unit.at, "W") > km)
    or (@checks[c].days is some(days) and day - unit.done[c] > days)
}

// Goes down each day's column of the assignments.
fn World.check_days(self, printed: Str, edit expected: Expected) {
  grid = List.filled_by(@units.size, u => cells_of(printed, "T{u}"))
  var headings = List<Text>(), bays = List<Text>(), nights = List<Text>()
  for day in 0..@month_days() {
    headings.push("{@weekday(day)} {day + 1}")
    inside = grid.count(cells => cells[day].starts_with("["))
    expect inside <= @bays_on(day)
    bays.push("{inside}/{@bays_on(day)}")
    overnight = expected.nights.count(night => night == day)
    expect overnight <= @bays_on(day)
    if @checks.any(rule => rule.length == 0) { nights.push("{overnight}/{@bays_on(day)}") }
    for j, job in @jobs {
      wanted = if @runs_on(job, day) { 1 } else { 0 }
      given = grid.count(cells => cells[day].cut('+').0.trim_suffix(">") == "{j}")
      expect given <= wanted
      expected.duty_count += wanted
      if given < wanted {
        expected.uncovered.push("{@date(day)} {j} {job.from} {job.to} {job.km}")
      }
    }
  }

  expect cells_of(printed, "Train").join(" ") == headings.join(" ")
  expect cells_of(printed, "Bays") == bays and cells_of(printed, "Night") == nights
  expect printed.contains(", +name is a check that night)\n") == not nights.is_empty()
}

fn World.check_totals(self, printed: Str, expected: Expected) {
  Expected { duty_count, empty_km, .. } = expected
  visits = expected.visits.size
  expect printed.lines()[0]
    == "Plan for {@month}: {duty_count - expected.uncovered.size} of {duty_count} duties covered, "
      + "{visits} workshop visit{if visits == 1 { "" } else { "s" }}, {empty_km} km run empty"

  var totals = List<Text>()
  for c, rule in @checks {
    unused = expected.unused_km.filter(((check, _)) => check == c).map(((_, km)) => km)
    if rule.km is some(limit) and not unused.is_empty() {
      percent = F64(100 * unused.sum()) / F64(limit * unused.size)
      totals.push("{c} {unused.size} {unused.sum()} {percent.to_fixed(1)}%")
    }
  }

  expect rows_under(printed, "Mileage left unused") == totals
}

// Returns the world that the next month begins with.
pub fn World.audit(self, printed: Str, has_shortfall: Bool) -> World {
  var expected = Expected {}
  units = List.filled_by(@units.size, u => @replay(printed, u, edit expected))
  @check_days(printed, edit expected)
  @check_totals(printed, expected)
  expect rows_under(printed, "Uncovered duties") == expected.uncovered
  expect rows_under(printed, "Trains stood down") == expected.stand_downs
  expect rows_under(printed, "Empty runs") == expected.empty_runs.sorted()
  expect rows_under(printed, "Workshop visits") == expected.visits.sorted().map(visit => visit.3)
  expect rows_under(printed, "At the month's end") == expected.closing
  expect has_shortfall == (expected.uncovered.size + expected.stand_downs.size > 0)
  World {
    ..self,
    month: @month.plus_months(1) else panic("it's near"),
    units: units.map(unit => Unit { ..unit, done: unit.done.map(day => day - @month_days()) }),
    bays: @bays.map(((day, bays)) => (day - @month_days(), bays)),
    pins: @pins.map(pin => Promise { ..pin, day: pin.day - @month_days() }),
  }
}

// Plans so many months, each from the last one's closing table, and replays each report.
pub fn outcomes(first: World, months: Size, tries_per_train: Size = 300) -> List<Outcome> {
  var world = copy first
  List.filled_by(months, _ => world.plan_month(tries_per_train))
}

// Plans the month and replays its report, which leaves the world as the next month finds it.
fn World.plan_month(edit self, tries_per_train: Size) -> Outcome {
  plan = planner.plan_for(@fleet(), tries_per_train)
  outcome = Outcome(plan)
  self = @audit(report.text(plan, outcome), outcome.has_shortfall())
  outcome
}

test "the printed plan keeps every rule, however long the search" (seed: u32, tries: u8) {
  _ = outcomes(World(seed), 1, 4 * Int(tries))
}

test "the next month can be planned from the closing counters" (seed: u32, tries: u8) {
  _ = outcomes(World(seed), 2, 4 * Int(tries / 8))
}

test "plans with pins keep every rule, month after month from one file" (seed: u32, tries: u8) {
  var world = World(seed).with_pins(seed)
  _ = world.plan_month(4 * Int(tries / 2))
  _ = world.plan_month(4 * Int(tries / 8))
}

test "a month may have any length, and end its year" {
  (year, month) = each((2027, 2), (2028, 2), (2027, 4), (2027, 12), (2100, 2))
  _ = outcomes(World { ..World(each(1, 2, 3)), month: time.YearMonth { year, month } }, 1, 16)
}

test "a fleet in which a train was once left out of the workshop's reach" {
  world = World {
    month: samples.february,
    tracks: [Track { from: "W", to: "X", km: 100 }, Track { from: "X", to: "Y", km: 100 }],
    checks: [Check { km: 2900, days: 27, length: 1 }, Check { km: 1200, days: none, length: 2 }],
    jobs: [
      Job { from: "Y", to: "Y", km: 600, class: "b" },
      Job { from: "Y", to: "W", km: 100 },
      Job { from: "W", to: "X", km: 300, class: "a" },
      Job { from: "W", to: "W", km: 200 },
    ],
    units: [
      Unit { class: "b", at: "X", km: [700, 0], done: [-5, -11] },
      Unit { class: "b", at: "X", km: [800, 1100], done: [-13, -9] },
      Unit { class: "a", at: "Y", km: [0, 100], done: [-14, -4] },
    ],
    bays: [(0, 0), (7, 1), (14, 2), (21, 0), (28, 1), (35, 2)],
  }

  _ = outcomes(world, 1, 64)
}
