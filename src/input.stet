// Checks the sheets against each other, and builds a `Fleet` from them.
import csv
import time
import unicode
import ./fleet {
  BayCount, Counter, Day, Duty, DutyId, Fleet, Inspection, InspectionId, Interval, Train, Weekday,
  WorkshopDays, days_foreseen, lookahead_days, still_inside,
}
import ./network { Km, Length, Line, Network, Station, workshop }
import ./reach
import ./sheets { Invalid, Place, Sheets }

data WorkshopRow { station: Name, from: time.Date, bays: BayCount }
data LineRow { from: Name, to: Name, km: Length }

data InspectionRow {
  inspection: Name,
  limit_km: Length?,
  limit_days: Interval?,
  workshop_days: WorkshopDays,
  includes: Text = "",
}

data TrainRow { train: Name, class: Name, station: Name }
data CounterRow { train: Name, inspection: Name, km: Km, done: time.Date }
data DutyRow { duty: Name, from: Name, to: Name, km: Length, classes: Text, days: Text }
data PinRow { date: time.Date, duty: Name, train: Name }

// Spaces and tabs are trimmed as a row is read. Other white space would make a second name that
// looks the same as the first.
type Name = Text
  where not it.is_empty(), "can't be blank",
    unicode.trim(it) == it, "can't begin or end with a line break or a special space"

WorkshopRow is csv.Csv
LineRow is csv.Csv
InspectionRow is csv.Csv
TrainRow is csv.Csv
CounterRow is csv.Csv
DutyRow is csv.Csv
PinRow is csv.Csv

// What stands for pins.csv in a folder that has none.
pub const no_pins = "date,duty,train\n"

pub fn read_fleet(source: Sheets, month: time.YearMonth) -> Fleet {
  claim if succeeds { result.is_sound() }

  first_day = month.first_day()
  bay_changes = read_workshop(source, first_day)
  network = read_network(source, bay_changes[0].station)
  inspections = read_inspections(source)
  var trains = read_trains(source, network)
  read_counters(source, edit trains, inspections, first_day)
  var duties = read_duties(source, network, trains, inspections)

  // Every visit that begins in the month has to end within the plan.
  month_days = month.last_day().day
  var longest_visit = 0, all_visits = 0
  for inspection in inspections {
    longest_visit = max(longest_visit, inspection.workshop_days)
    all_visits += inspection.workshop_days
  }

  year_bays = List.filled_by(month_days + days_foreseen + all_visits, day => {
    bays_on(day, first_day, bay_changes)
  })

  days = List.filled_by(month_days + max(lookahead_days, longest_visit), day => {
    date = first_day.plus_days(day) else panic("the month is before 9998")
    day_of(date, year_bays[day], duties)
  })

  read_pins(source, edit duties, trains, first_day, month_days + days_foreseen - 1)
  check_bays_for_resumed_visits(trains, days)
  var fleet = Fleet { network, inspections, trains, duties, days, month_days, year_bays }
  for id, is_possible in reach.possible_duties(fleet) { fleet.duties[id].is_possible = is_possible }
  fleet
}

// A class that no train has may be misspelt, or only away for the month, so it isn't refused.
pub fn warnings(source: Sheets, trains: [Train]) -> List<Text> {
  var found = List<Text>()
  for (place, row) in source.rows<DutyRow>(:duties) {
    for class in Set.of(unicode.words(row.classes)) {
      if trains.any(train => train.class == class) { continue }
      found.push("{place.invalid("no train has the class {class}")}")
    }
  }

  found
}

fn bays_on(day: Size, first_day: time.Date, bay_changes: [WorkshopRow]) -> BayCount {
  current = bay_changes.last_where(row => time.days_between(first_day, row.from) <= day)
    else panic("the first row is early enough")
  current.bays
}

fn day_of(date: time.Date, bays: BayCount, duties: [Duty]) -> Day {
  claim every duty: DutyId { result.duties.count_of(duty) <= 1 }

  weekday = Weekday.on(date)
  var running = List<DutyId>()
  for id, duty in duties {
    invariant every other: DutyId {
      running.count_of(other) <= if other < id { 1 } else { 0 }
    }

    if duty.weekdays.has(weekday) { running.push(id) }
  }

  Day { date, bays, duties: running }
}

// Returns rows in order of date, of which the first applies by `first_day`.
fn read_workshop(source: Sheets, first_day: time.Date) -> List<WorkshopRow> {
  var rows = List<WorkshopRow>()
  for (place, row) in source.rows<WorkshopRow>(:workshop) {
    if rows.last() is some(above) {
      if row.station != above.station { fail place.invalid("there can be only one workshop") }
      if row.from <= above.from {
        fail place.invalid("the date must be later than the one above")
      }
    }

    rows.push(row)
  }

  if not rows.any(row => row.from <= first_day) {
    fail Invalid { sheet: :workshop, message: "no row gives the bays on {first_day}" }
  }

  rows
}

fn read_network(source: Sheets, workshop_name: Str) -> Network {
  lines =
    source.rows<LineRow>(:lines).map(((_, row)) => Line { from: row.from, to: row.to, km: row.km })
  Network(workshop_name, lines) catch e {
    message = match e {
      :none_between(from, to) => "no route joins {from} and {to}"
      :too_long(from, to) => "the route from {from} to {to} is over a billion km"
    }

    fail Invalid { sheet: :lines, message }
  }
}

fn read_inspections(source: Sheets) -> List<Inspection> {
  rows = source.rows<InspectionRow>(:inspections, optional: ["includes"])
  var names = Set<Text>()
  for (place, row) in rows {
    declare(edit names, row.inspection, place)
    if row.limit_km is none and row.limit_days is none {
      fail place.invalid("give limit_km, limit_days or both")
    }
  }

  direct = rows.map(((place, row)) => read_includes(rows, row, place))
  List.filled_by(rows.size, id => {
    (place, row) = rows[id]
    includes = all_included(direct, id)
    if includes.has(id) { fail place.invalid("{row.inspection} includes itself") }
    Inspection {
      name: row.inspection,
      limit_km: row.limit_km,
      limit_days: row.limit_days,
      workshop_days: row.workshop_days,
      includes,
    }
  })
}

fn read_includes(
  rows: [(Place, InspectionRow)],
  row: InspectionRow,
  place: Place,
) -> List<InspectionId> {
  unicode.words(row.includes).map(name => {
    id = rows.find_where(((_, known)) => known.inspection == name)
      else fail place.invalid("inspection {name} isn't in inspections.csv")
    if rows[id].1.workshop_days > row.workshop_days {
      fail place.invalid("{row.inspection} can't include {name}, which has more workshop_days")
    }

    id
  })
}

// Follows each inspection's `direct` list as far as it leads.
fn all_included(direct: [List<InspectionId>], from: InspectionId) -> List<InspectionId> {
  var found = Set<InspectionId>(), waiting = copy direct[from]
  while waiting.pop() is some(id) {
    if found.has(id) { continue }
    found.add(id)
    waiting.extend(direct[id])
  }

  found.keys().sorted()
}

// The trains have no counters until `read_counters` adds them.
fn read_trains(source: Sheets, network: Network) -> List<Train> {
  claim if succeeds {
    every train in result { train.last_task is :spare }
  }

  var names = Set<Text>()
  source.rows<TrainRow>(:trains).map(((place, row)) => {
    declare(edit names, row.train, place)
    if unicode.words(row.class).size != 1 { fail place.invalid("a class must be one word") }
    station = station_named(network, row.station, place)
    Train { name: row.train, class: row.class, station, counters: [] }
  })
}

fn read_counters(
  source: Sheets,
  edit trains: [Train],
  inspections: [Inspection],
  first_day: time.Date,
) {
  proved require every train in trains { train.last_task is :spare }
  claim if succeeds {
    every train in trains { train.can_resume(inspections) }
  }

  var counters = Map<(Size, Size), Counter>()
  for (place, row) in source.rows<CounterRow>(:counters) {
    train = trains.find_where(known => known.name == row.train)
      else fail place.invalid("train {row.train} isn't in trains.csv")
    inspection = inspections.find_where(known => known.name == row.inspection)
      else fail place.invalid("inspection {row.inspection} isn't in inspections.csv")
    if counters.has((train, inspection)) {
      fail place.invalid("{row.train} already has a counter for {row.inspection}")
    }

    counter = Counter { km: row.km, done_on: time.days_between(first_day, row.done) }
    if counter.done_on >= 0 {
      if counter.done_on + 1 >= inspections[inspection].workshop_days {
        fail place.invalid("that inspection wouldn't have begun before {first_day}")
      }

      resume_visit(edit trains[train], inspection, counter, place)
    }

    counters[(train, inspection)] = counter
  }

  for id, edit train in trains {
    for kind, inspection in inspections {
      train.counters.push(counters.get((id, kind)) else fail Invalid {
        sheet: :counters,
        message: "{train.name} has no counter for {inspection.name}",
      })
    }
  }
}

// A counter that's dated in the month or later stands for a visit that goes on until that day.
fn resume_visit(edit train: Train, inspection: InspectionId, counter: Counter, place: Place) {
  if train.last_task is not :spare {
    fail place.invalid("{train.name} is already in the workshop for another inspection")
  }

  if train.station != workshop or counter.km != 0 {
    fail place.invalid("{train.name} is being inspected, so it must be at the workshop with 0 km")
  }

  train.last_task = :visit(inspection, counter.done_on + 1)
}

fn check_bays_for_resumed_visits(trains: [Train], days: [Day]) {
  claim succeeds == every day, today in days { still_inside(trains, day) <= today.bays }

  for day, today in days {
    inside = trains.count(train => train.last_task is :visit(_, days_left) and day < days_left)
    if inside > today.bays {
      message = "there are too few bays on {today.date} for the trains that are already inside"
      fail Invalid { sheet: :workshop, message }
    }
  }
}

fn read_duties(
  source: Sheets,
  network: Network,
  trains: [Train],
  inspections: [Inspection],
) -> List<Duty> {
  var names = Set<Text>()
  source.rows<DutyRow>(:duties).map(((place, row)) => {
    declare(edit names, row.duty, place)
    if has_report_mark(row.duty) {
      fail place.invalid("a duty's name can't be ., begin with [ or end with >")
    }

    for inspection in inspections {
      if inspection.is_check() and row.duty.ends_with("+{inspection.name}") {
        fail place.invalid("a duty's name can't end with +{inspection.name}, which marks a check")
      }
    }

    classes = unicode.words(row.classes)
    Duty {
      name: row.duty,
      from: station_named(network, row.from, place),
      to: station_named(network, row.to, place),
      km: row.km,
      suits: trains.map(train => classes.is_empty() or classes.has(train.class)),
      weekdays: read_weekdays(row.days, place),
    }
  })
}

// In the assignments, these mark a spare day, an inspection and an empty run.
fn has_report_mark(name: Str) -> Bool {
  name == "." or name.starts_with("[") or name.ends_with(">")
}

fn read_weekdays(cell: Str, place: Place) -> List<Weekday> {
  words = unicode.words(cell)
  if words.is_empty() { return copy Weekday.all }
  words.map(word => {
    Weekday.from_name(word.lower_ascii())
      else fail place.invalid("{word} isn't one of Mon Tue Wed Thu Fri Sat Sun")
  })
}

// Every row is checked, but only those for the days `0..end` are kept.
fn read_pins(
  source: Sheets,
  edit duties: [Duty],
  trains: [Train],
  first_day: time.Date,
  end: Size,
) {
  var pinned_duties = Set<(Int, Size)>(), pinned_trains = Set<(Int, Size)>()
  for (place, row) in source.rows<PinRow>(:pins) {
    id = duties.find_where(known => known.name == row.duty)
      else fail place.invalid("duty {row.duty} isn't in duties.csv")
    train = trains.find_where(known => known.name == row.train)
      else fail place.invalid("train {row.train} isn't in trains.csv")
    edit duty = duties[id]
    weekday = Weekday.on(row.date)
    if not duty.weekdays.has(weekday) {
      fail place.invalid("duty {row.duty} doesn't run on {weekday.label} {row.date}")
    }

    day = time.days_between(first_day, row.date)
    if pinned_duties.has((day, id)) {
      fail place.invalid("duty {row.duty} is already pinned on {row.date}")
    }

    if pinned_trains.has((day, train)) {
      fail place.invalid("train {row.train} is already pinned on {row.date}")
    }

    pinned_duties.add((day, id))
    pinned_trains.add((day, train))
    if 0 <= day < end {
      duty.pins.grow_to(end, none)
      duty.pins[day] = train
    }
  }
}

fn station_named(network: Network, name: Str, place: Place) -> Station {
  network.find(name) else fail place.invalid("station {name} isn't in lines.csv")
}

fn declare(edit names: Set<Text>, name: Str, place: Place) {
  if names.has(name) { fail place.invalid("{name} is listed twice") }
  names.add(name)
}
