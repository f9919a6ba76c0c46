// Plans generated fleets, and replays the printed report against the words of the spec. The replay
// knows only the generated values and the report's text, and calls nothing of the program's.
import random { Rng }
import time
import ./fleet { Fleet }
import ./outcome { Outcome }
import ./planner
import ./report
import ./samples { Sample }

// The workshop is at the first station.
const stations: List<Text> = ["W", "V", "X", "Y", "Z"]
const classes: List<Text> = ["a", "b"]
const weekdays: List<Text> = ["Mon", "Tue", "Wed", "Thu", "Fri", "Sat", "Sun"]

pub data Track { from: Text, to: Text, km: Int }

// It's an overnight check if its `length` is 0. `includes` has just those that its row names.
pub data TestInspection { km: Int?, days: Int?, length: Int, includes: List<Size> = [] }

// A blank `class` or `weekday` stands for all of them.
pub data TestDuty { from: Text, to: Text, km: Int, class: Text = "", weekday: Text = "" }

// `km` and `done` have an entry for each inspection. A train is in a bay for `inside` until its
// `done`.
pub data TestTrain { class: Text, at: Text, km: List<Int>, done: List<Int>, inside: Size? = none }

pub data TestPin { day: Int, duty: Size, train: Size }

// `bays` gives the day of each change, and the bays from then on. Day 0 is the first of `month`.
pub data World {
  month: time.YearMonth,
  tracks: List<Track>,
  inspections: List<TestInspection>,
  duties: List<TestDuty>,
  trains: List<TestTrain>,
  bays: List<(Int, Int)>,
  pins: List<TestPin> = [],
}

// Distances are in round hundreds, so that trains often land exactly on a limit.
pub fn World.new(seed: u32) -> World {
  var rng = random.new(seed)
  month = time.YearMonth { year: rng.between(2027, 2032), month: rng.between(1, 12) }
  places = stations[..rng.between(2, stations.size)]
  tracks = random_tracks(edit rng, places)
  var inspections = List.filled_by(rng.below(4), _ => {
    limits = rng.below(4)
    TestInspection {
      km: if limits == 0 { none } else { 100 * rng.between(1, 40) },
      days: if limits == 1 { none } else { rng.between(1, 40) },
      length: rng.between(1, 4),
    }
  })

  duties = List.filled_by(rng.below(6), _ => TestDuty {
    from: places[rng.below(places.size)],
    to: places[rng.below(places.size)],
    km: 100 * rng.between(1, 6),
    class: if rng.chance(0.5) { "" } else { classes[rng.below(2)] },
    weekday: if rng.chance(0.2) { weekdays[rng.below(7)] } else { "" },
  })

  bays = List.filled_by(11, week => (7 * week, rng.below(3)))
  var trains = List.filled_by(rng.below(7), _ => random_train(edit rng, places, inspections))
  if trains.size > 0 and inspections.size > 0 and inspections[0].length > 1 and bays[0].1 > 0 {
    edit first = trains[0]
    (first.at, first.inside) = ("W", 0)
    (first.km[0], first.done[0]) = (0, rng.below(inspections[0].length - 1))
  }

  if rng.chance(0.5) {
    for i, edit inspection in inspections {
      if rng.chance(0.6) and not trains.any(train => train.inside == i) { inspection.length = 0 }
    }
  }

  if rng.chance(0.5) { add_includes(edit rng, edit inspections) }
  World { month, tracks, inspections, duties, trains, bays }
}

// Adds pins at random, for the month and the days around it. Many of them can't be kept.
pub fn World.with_pins(self, seed: u32) -> World {
  var rng = random.new(seed), pins = List<TestPin>()
  if @duties.is_empty() or @trains.is_empty() { return self }
  for _ in 0..rng.below(60) {
    (day, duty, train) = (rng.between(-5, 70), rng.below(@duties.size), rng.below(@trains.size))
    if @runs_on(@duties[duty], day)
        and not pins.any(pin => pin.day == day and (pin.duty == duty or pin.train == train)) {
      pins.push(TestPin { day, duty, train })
    }
  }

  World { ..self, pins }
}

// Each may include those before it in some order of length, which isn't the order of the rows.
fn add_includes(edit rng: Rng, edit inspections: [TestInspection]) {
  var order = List.filled_by(inspections.size, i => Size(i))
  rng.shuffle(edit order)
  order.sort_by(i => inspections[i].length)
  for at, i in order {
    inspections[i].includes = order[..at].filter(_ => rng.chance(0.6))
  }
}

// A tree joins all the places. The other tracks make shortcuts, detours, twins and loops.
fn random_tracks(edit rng: Rng, places: [Text]) -> List<Track> {
  var ends = List<(Size, Size)>()
  for place in 1..places.size { ends.push((place, rng.below(place))) }
  for _ in 0..rng.below(6) { ends.push((rng.below(places.size), rng.below(places.size))) }
  rng.shuffle(edit ends)
  ends.map(((from, to)) => Track {
    from: places[from],
    to: places[to],
    km: 100 * rng.between(1, 4),
  })
}

// Some trains begin past a limit.
fn random_train(edit rng: Rng, places: [Text], inspections: [TestInspection]) -> TestTrain {
  TestTrain {
    class: classes[rng.below(2)],
    at: places[rng.below(places.size)],
    km: inspections.map(inspection => 100 * rng.below((inspection.km else 1000) / 100 + 2)),
    done: inspections.map(inspection => -rng.between(1, (inspection.days else 10) + 1)),
  }
}

fn World.month_days(self) -> Size { @month.last_day().day }

fn World.date(self, day: Int) -> Text {
  "{@month.first_day().plus_days(day) else panic("it's near")}"
}

// 1 January 2024 was a Monday.
fn World.weekday(self, day: Int) -> Text {
  monday = time.Date { year: 2024, month: 1, day: 1 }
  weekdays[(time.days_between(monday, @month.first_day()) + day) % 7]
}

fn World.runs_on(self, duty: TestDuty, day: Int) -> Bool {
  duty.weekday == "" or duty.weekday == @weekday(day)
}

fn World.bays_on(self, day: Size) -> Int {
  (@bays.last_where(((from, _)) => from <= day) else panic("the first change is early enough")).1
}

fn cell(number: Int?, blank: Str = "") -> Text {
  if number is some(n) { "{n}" } else { blank }
}

pub fn World.sample(self) -> Sample {
  var sample = Sample {
    workshop: "",
    lines: @tracks.map(track => "{track.from},{track.to},{track.km}").join(";"),
    inspections: "",
    trains: "",
    counters: "",
    duties: "",
    pins: @pins.map(pin => "{@date(pin.day)},{pin.duty},T{pin.train}").join(";"),
  }

  for (day, bays) in @bays { sample.workshop += "W,{@date(day)},{bays};" }
  for i, inspection in @inspections {
    sample.inspections += "{i},{cell(inspection.km)},{cell(inspection.days)},{inspection.length}"
    if @inspections.any(other => not other.includes.is_empty()) {
      sample.inspections += ",{inspection.includes.map(other => "{other}").join(" ")}"
    }

    sample.inspections += ";"
  }

  for d, duty in @duties {
    sample.duties += "{d},{duty.from},{duty.to},{duty.km},{duty.class},{duty.weekday};"
  }

  for t, train in @trains {
    sample.trains += "T{t},{train.class},{train.at};"
    for i, km in train.km { sample.counters += "T{t},{i},{km},{@date(train.done[i])};" }
  }

  sample
}

pub fn World.fleet(self) -> Fleet { @sample().fleet(@month) }

// The rows of one of the report's tables, with single spaces between their cells.
fn rows_under(printed: Str, title: Str) -> List<Text> {
  (_, some(rest)) = printed.cut_text("\n{title}\n") else return []
  rest.cut_text("\n\n").0.lines()[1..].map(line => line.words().list().join(" "))
}

// A row's cells in the assignments, from all of the weeks.
fn cells_of(printed: Str, heading: Str) -> List<Text> {
  grids = printed.cut_text("\nEmpty runs").0.cut_text("\nAssignments").1 else panic("it's printed")
  var cells = List<Text>()
  for line in grids.lines() {
    if not line.starts_with("{heading} ") { continue }
    for word in line.words().list()[1..] { cells.push(word) }
  }

  cells
}

// Any run has to stay within the limits, and leave enough to get to the workshop.
fn World.travel(self, edit train: TestTrain, day: Int, km: Int, to: Str) {
  train.at = to
  for i, inspection in @inspections {
    train.km[i] += km
    if inspection.km is some(limit) { expect train.km[i] + @km_between(to, "W") <= limit }
    if inspection.days is some(limit) { expect day - train.done[i] <= limit }
  }
}

fn World.finish(self, edit train: TestTrain, i: Size, day: Int) {
  (train.km[i], train.done[i]) = (0, day)
  for other in @inspections[i].includes { @finish(edit train, other, day) }
}

fn World.km_between(self, from: Str, to: Str) -> Int {
  @shortest(from, to, []) else panic("the tracks join every place")
}

// Tries every route that passes no station twice.
fn World.shortest(self, from: Str, to: Str, passed: [Text]) -> Int? {
  if from == to { return 0 }
  var lengths = List<Int>()
  for track in @tracks {
    next = if track.from == from {
      track.to
    } else if track.to == from {
      track.from
    } else {
      continue
    }

    if next != from
        and not passed.has(next)
        and @shortest(next, to, passed + ["{from}"]) is some(rest) {
      lengths.push(track.km + rest)
    }
  }

  lengths.min()
}

// What the replay expects the report to list. `unused_km` has an inspection and its km for each
// visit, and `nights` a day for each night that a train spends in a bay.
// Each row of `visits` follows what it's sorted by: its day, whether it's overnight, and its train.
data Expected {
  uncovered: List<Text> = [],
  stand_downs: List<Text> = [],
  empty_runs: List<Text> = [],
  visits: List<(Int, Bool, Int, Text)> = [],
  closing: List<Text> = [],
  unused_km: List<(Size, Int)> = [],
  nights: List<Int> = [],
  duty_count: Int = 0,
  empty_km: Int = 0,
}

// Follows one train through the month, and returns it as it ends up.
fn World.replay(self, printed: Str, t: Size, edit expected: Expected) -> TestTrain {
  var train = copy @trains[t], stuck_days = @inspections.map(_ => List<Int>())
  expect cells_of(printed, "T{t}").size == @month_days()
  empty_runs = rows_under(printed, "Empty runs")
  for day, whole_cell in cells_of(printed, "T{t}") {
    (marked, overnight) = whole_cell.cut('+')
    task = marked.trim_suffix(">")
    if train.inside is some(i) {
      expect task == "[{i}]" and train.at == "W"
    } else if task.to_int() is some(d) {
      duty = @duties[d]
      expect train.at == duty.from and (duty.class == "" or duty.class == train.class)
      expect not @pins.any(pin => pin.day == day and pin.duty == d and pin.train != t)
      @travel(edit train, day, duty.km, duty.to)
    } else if task != "." {
      i = task.trim_prefix("[").trim_suffix("]").to_int() else panic("it's an inspection")
      expect @inspections[i].length > 0
      @list_visit(train, t, i, day, edit expected)
      (train.inside, train.km[i], train.done[i]) = (i, 0, day + @inspections[i].length - 1)
    }

    if train.inside is some(i) and train.done[i] == day {
      train.inside = none
      @finish(edit train, i, day)
    }

    runs = empty_runs.filter(run => run.starts_with("{@date(day)} T{t} "))
    expect runs.size == if marked.ends_with(">") { 1 } else { 0 }
    for run in runs {
      to = run.words().list()[3]
      km = @km_between(train.at, to)
      expect km > 0
      expected.empty_runs.push("{@date(day)} T{t} {train.at} {to} {km}")
      expected.empty_km += km
      @travel(edit train, day, km, to)
    }

    for i in 0..@inspections.size {
      if task != "." or not runs.is_empty() or not @is_stuck(train, i, day) { continue }
      stuck_days[i].push(day)

      // A train is only stuck outside the depot if it began that way.
      expect train.at == "W"
        or any other in 0..@inspections.size { @is_stuck(@trains[t], other, 0) }
    }

    if overnight is some(name) {
      i = name.to_int() else panic("it's one inspection")
      expect @inspections[i].length == 0 and train.inside is none
      @list_visit(train, t, i, day, edit expected)
      @finish(edit train, i, day)
    }

    if overnight is not none or train.inside is not none { expected.nights.push(day) }
  }

  for i, days in stuck_days {
    expected.closing.push("T{t} {train.at} {i} {@date(train.done[i])} {train.km[i]}")
    for (first, last) in spells(days) {
      expected.stand_downs.push("T{t} {i} {@date(first)} {@date(last)}")
    }
  }

  train
}

fn World.list_visit(self, train: TestTrain, t: Size, i: Size, day: Int, edit expected: Expected) {
  expect train.at == "W"
  inspection = @inspections[i]
  (last_day, first_unused) = if inspection.length == 0 {
    (day, day + 1)
  } else {
    (day + inspection.length - 1, day)
  }

  unused_km = cell(inspection.km.map(limit => limit - train.km[i]), "-")
  unused_days = cell(inspection.days.map(limit => train.done[i] + limit + 1 - first_unused), "-")
  if inspection.km is some(limit) { expected.unused_km.push((i, max(limit - train.km[i], 0))) }
  row = "{@date(day)} {@date(last_day)} T{t} {i} {train.km[i]} {unused_km} {unused_days}"
  expected.visits.push((day, inspection.length == 0, t, row))
}

// The first and last of each run of consecutive days.
fn spells(days: [Int]) -> List<(Int, Int)> {
  lasts = days.filter(day => not days.has(day + 1))
  firsts = days.filter(day => not days.has(day - 1))
  List.filled_by(firsts.size, at => (firsts[at], lasts[at]))
}

fn World.is_stuck(self, train: TestTrain, i: Size, day: Int) -> Bool {
  (@inspections[i].km is some(km) and train.km[i] + @km_between(train.at, "W") > km)
    or (@inspections[i].days is some(days) and day - train.done[i] > days)
}

// Goes down each day's column of the assignments.
fn World.check_days(self, printed: Str, edit expected: Expected) {
  grid = List.filled_by(@trains.size, t => cells_of(printed, "T{t}"))
  var headings = List<Text>(), bays = List<Text>(), nights = List<Text>()
  for day in 0..@month_days() {
    headings.push("{@weekday(day)} {day + 1}")
    inside = grid.count(cells => cells[day].starts_with("["))
    expect inside <= @bays_on(day)
    bays.push("{inside}/{@bays_on(day)}")
    overnight = expected.nights.count(night => night == day)
    expect overnight <= @bays_on(day)
    if @inspections.any(inspection => inspection.length == 0) {
      nights.push("{overnight}/{@bays_on(day)}")
    }

    for d, duty in @duties {
      wanted = if @runs_on(duty, day) { 1 } else { 0 }
      given = grid.count(cells => cells[day].cut('+').0.trim_suffix(">") == "{d}")
      expect given <= wanted
      expected.duty_count += wanted
      if given < wanted {
        expected.uncovered.push("{@date(day)} {d} {duty.from} {duty.to} {duty.km}")
      }
    }
  }

  expect cells_of(printed, "Train").join(" ") == headings.join(" ")
  expect cells_of(printed, "Bays") == bays and cells_of(printed, "Night") == nights
  expect printed.contains(", +name is a check that night)\n") == not nights.is_empty()
}

fn World.check_totals(self, printed: Str, expected: Expected) {
  Expected { duty_count, empty_km, .. } = expected
  visits = expected.visits.size
  expect printed.lines()[0]
    == "Plan for {@month}: {duty_count - expected.uncovered.size} of {duty_count} duties covered, "
      + "{visits} workshop visit{if visits == 1 { "" } else { "s" }}, {empty_km} km run empty"

  var totals = List<Text>()
  for i, inspection in @inspections {
    unused = expected.unused_km.filter(((done, _)) => done == i).map(((_, km)) => km)
    if inspection.km is some(limit) and not unused.is_empty() {
      percent = F64(100 * unused.sum()) / F64(limit * unused.size)
      totals.push("{i} {unused.size} {unused.sum()} {percent.to_fixed(1)}%")
    }
  }

  expect rows_under(printed, "Mileage left unused") == totals
}

// Returns the world that the next month begins with.
pub fn World.audit(self, printed: Str, has_shortfall: Bool) -> World {
  var expected = Expected {}
  trains = List.filled_by(@trains.size, t => @replay(printed, t, edit expected))
  @check_days(printed, edit expected)
  @check_totals(printed, expected)
  expect rows_under(printed, "Uncovered duties") == expected.uncovered
  expect rows_under(printed, "Trains stood down") == expected.stand_downs
  expect rows_under(printed, "Empty runs") == expected.empty_runs.sorted()
  expect rows_under(printed, "Workshop visits") == expected.visits.sorted().map(visit => visit.3)
  expect rows_under(printed, "At the month's end") == expected.closing
  expect has_shortfall == (expected.uncovered.size + expected.stand_downs.size > 0)
  World {
    ..self,
    month: @month.plus_months(1) else panic("it's near"),
    trains: trains.map(train => TestTrain {
      ..train,
      done: train.done.map(day => day - @month_days()),
    }),
    bays: @bays.map(((day, bays)) => (day - @month_days(), bays)),
    pins: @pins.map(pin => TestPin { ..pin, day: pin.day - @month_days() }),
  }
}

// Plans so many months, each from the last one's closing table, and replays each report.
pub fn outcomes(first: World, months: Size, tries_per_train: Size = 300) -> List<Outcome> {
  var world = copy first
  List.filled_by(months, _ => world.plan_month(tries_per_train))
}

// Plans the month and replays its report, which leaves the world as the next month finds it.
fn World.plan_month(edit self, tries_per_train: Size) -> Outcome {
  plan = planner.plan_for(@fleet(), tries_per_train)
  outcome = Outcome(plan)
  self = @audit(report.text(plan, outcome), outcome.has_shortfall())
  outcome
}

test "the printed plan keeps every rule, however long the search" (seed: u32, tries: u8) {
  _ = outcomes(World(seed), 1, 4 * Int(tries))
}

test "the next month can be planned from the closing counters" (seed: u32, tries: u8) {
  _ = outcomes(World(seed), 2, 4 * Int(tries / 8))
}

test "plans with pins keep every rule, month after month from one file" (seed: u32, tries: u8) {
  var world = World(seed).with_pins(seed)
  _ = world.plan_month(4 * Int(tries / 2))
  _ = world.plan_month(4 * Int(tries / 8))
}

test "a month may have any length, and end its year" {
  (year, month) = each((2027, 2), (2028, 2), (2027, 4), (2027, 12), (2100, 2))
  _ = outcomes(World { ..World(each(1, 2, 3)), month: time.YearMonth { year, month } }, 1, 16)
}

test "a fleet in which a train was once left out of the workshop's reach" {
  world = World {
    month: samples.february,
    tracks: [Track { from: "W", to: "X", km: 100 }, Track { from: "X", to: "Y", km: 100 }],
    inspections: [
      TestInspection { km: 2900, days: 27, length: 1 },
      TestInspection { km: 1200, days: none, length: 2 },
    ],
    duties: [
      TestDuty { from: "Y", to: "Y", km: 600, class: "b" },
      TestDuty { from: "Y", to: "W", km: 100 },
      TestDuty { from: "W", to: "X", km: 300, class: "a" },
      TestDuty { from: "W", to: "W", km: 200 },
    ],
    trains: [
      TestTrain { class: "b", at: "X", km: [700, 0], done: [-5, -11] },
      TestTrain { class: "b", at: "X", km: [800, 1100], done: [-13, -9] },
      TestTrain { class: "a", at: "Y", km: [0, 100], done: [-14, -4] },
    ],
    bays: [(0, 0), (7, 1), (14, 2), (21, 0), (28, 1), (35, 2)],
  }

  _ = outcomes(world, 1, 64)
}
