// All that the fleet planner supplies, with names turned into positions and dates into days.
// Day 0 is the first of the month that's being planned.
import time
import ./network { Km, Length, Network, Station, workshop }

// Positions in the lists of a `Fleet`.
pub type DutyId = Size
pub type InspectionId = Size

pub type Interval = Int where 1 <= it <= 1_000_000_000
pub type WorkshopDays = Int where 0 <= it <= 366
pub type BayCount = Int where it >= 0

// At least one of the two limits is given. `includes` has the other inspections that this one takes
// in, directly or through others.
pub data Inspection {
  name: Text,
  limit_km: Length?,
  limit_days: Interval?,
  workshop_days: WorkshopDays,
  includes: List<InspectionId>,
}

// A check is done at night, so it's never a task.
pub fn Inspection.is_check(self) -> Bool { @workshop_days == 0 }

// How far a train has run since one inspection, and the day on which that ended.
pub data Counter { km: Int, done_on: Int }

// What a train does during one day. `days_left` counts the days of a visit after this one, so the
// inspection is finished on the day when it's 0.
pub type Task = spare | duty(DutyId) | visit(inspection: InspectionId, days_left: Size)

// A train on the night before the month. It has a counter for each of the fleet's inspections.
pub data Train {
  name: Text,
  class: Text,
  station: Station,
  counters: List<Counter>,
  last_task: Task = :spare,
}

pub table Weekday | label: Str {
  mon             | "Mon"
  tue             | "Tue"
  wed             | "Wed"
  thu             | "Thu"
  fri             | "Fri"
  sat             | "Sat"
  sun             | "Sun"
}

pub fn Weekday.on(date: time.Date) -> Weekday { Weekday.all[date.weekday() - 1] }

// `suits` has an entry for each of the fleet's trains. A duty that no train can run isn't possible.
// `pins` has the train that it's pinned to on each day of the month and the year after it, or is
// empty if it has none.
pub data Duty {
  name: Text,
  from: Station,
  to: Station,
  km: Length,
  suits: List<Bool>,
  weekdays: List<Weekday>,
  is_possible: Bool = true,
  pins: List<Size?> = [],
}

pub fn Duty.pinned_train(self, day: Size) -> Size? {
  if day < @pins.size { @pins[day] } else { none }
}

pub fn Duty.is_pinned_to_other(self, day: Size, train: Size) -> Bool {
  @pinned_train(day) is some(pinned) and pinned != train
}

// The train that's pinned to it on this day, unless that train plainly can't run it.
pub fn Duty.usable_pin(self, day: Size) -> Size? {
  train = try @pinned_train(day)
  if @is_possible and @suits[train] { train } else { none }
}

// The day and the train of each usable pin before the day `end`.
pub fn Duty.usable_pins(self, end: Size) -> List<(Size, Size)> {
  var found = List<(Size, Size)>()
  for day in 0..min(end, @pins.size) {
    if @usable_pin(day) is some(train) { found.push((day, train)) }
  }

  found
}

pub data Day { date: time.Date, bays: BayCount, duties: List<DutyId> }

// `days` goes on past the month's `month_days`, so that the plan looks ahead. `year_bays` has the
// bays for each of `year_days`, and for as long after them as one visit of each kind takes.
pub data Fleet {
  network: Network,
  inspections: List<Inspection>,
  trains: List<Train>,
  duties: List<Duty>,
  days: List<Day>,
  month_days: Size,
  year_bays: List<BayCount>,
}

// Without a look past the month's end, the plan could leave every train due on the 1st.
pub const lookahead_days = 14

// A year, and the morning after, when a train whose limit ran out on its last day goes in.
pub const days_foreseen = 367

// The days of the month, and those after it that are estimated.
pub fn Fleet.year_days(self) -> Size { @month_days + days_foreseen }

// The first day that isn't estimated. A visit that falls due or starts any later is given this day,
// so that it still sorts last, and its train's wait can be counted as far as the year goes.
pub fn Fleet.horizon(self) -> Size { @year_days() }

pub fn Fleet.is_in_year(self, day: Size) -> Bool { day < @horizon() }

// Duties repeat every week, so this holds for any day of the year.
pub fn Fleet.weekday(self, day: Size) -> Weekday { Weekday.on(@days[day % 7].date) }

// What the planner relies on. No day lists a duty twice, and the trains whose visits began before
// the month are at the workshop, have spent a day there, and have bays.
pub spec fn Fleet.is_sound(self) -> Bool {
  (every today in @days {
    every duty: DutyId { today.duties.count_of(duty) <= 1 }
  })
    and (every train in @trains { train.can_resume(@inspections) })
    and every day, today in @days { still_inside(@trains, day) <= today.bays }
}

pub spec fn Train.can_resume(self, inspections: [Inspection]) -> Bool {
  :visit(id, days_left) = @last_task else return true
  @station == workshop and id < inspections.size and days_left < inspections[id].workshop_days
}

pub spec fn still_inside(trains: [Train], day: Int) -> Int {
  trains.count(train => train.last_task is :visit(_, days_left) and day < days_left)
}

// The date of any day that a counter or the plan names.
pub fn Fleet.date_text(self, day: Int) -> Text {
  date = @days[0].date.plus_days(day) else panic("the day came from a date")
  "{date}"
}

pub fn Fleet.possible_duties(self) -> List<Duty> { @duties.filter(duty => duty.is_possible) }

pub data Pin { day: Size, duty: DutyId }

// Each train's usable pins before the day `end`, duty by duty.
pub fn Fleet.pins_by_train(self, end: Size) -> List<List<Pin>> {
  var found = @trains.map(_ => List<Pin>())
  for id, duty in @duties {
    for (day, train) in duty.usable_pins(end) { found[train].push(Pin { day, duty: id }) }
  }

  found
}

pub fn Fleet.has_checks(self) -> Bool { @inspections.any(inspection => inspection.is_check()) }

// Whether finishing the inspection `done` resets the counter of `id`.
pub fn Fleet.resets(self, done: InspectionId, id: InspectionId) -> Bool {
  done == id or @inspections[done].includes.has(id)
}

// The other inspections that reset this one's counter.
pub fn Fleet.includers(self, id: InspectionId) -> List<InspectionId> {
  List
    .filled_by(@inspections.size, other => InspectionId(other))
    .filter(other => @inspections[other].includes.has(id))
}

// The task that has to follow this one, if it's a visit that isn't over.
pub fn Task.sequel(self) -> Task? {
  if self is :visit(inspection, days_left) and days_left > 0 {
    return :visit(inspection, days_left - 1)
  }

  none
}

// Whether it's a visit that goes on into tomorrow, and so keeps its bay for the night.
pub fn Task.goes_on(self) -> Bool { self is :visit(_, days_left) and days_left > 0 }

// The planner's lists of a train's checks are empty if the fleet has none.
pub fn check_in(checks: [InspectionId?], night: Size) -> InspectionId? {
  if night < checks.size { checks[night] } else { none }
}

// Where a task starts and ends. A train can stand spare anywhere.
pub fn Fleet.start_of(self, task: Task) -> Station? {
  match task {
    :spare => none
    :duty(id) => @duties[id].from
    :visit(_, _) => workshop
  }
}

pub fn Fleet.end_of(self, task: Task) -> Station? {
  if task is :duty(id) { @duties[id].to } else { @start_of(task) }
}

// The task for one day of a visit.
pub fn Fleet.visit_task(self, inspection: InspectionId, days_done: Size) -> Task {
  :visit(inspection, @inspections[inspection].workshop_days - 1 - days_done)
}

// The inspection whose visit begins with this task, if one does.
pub fn Fleet.visit_begun_by(self, task: Task) -> InspectionId? {
  :visit(inspection, days_left) = task else return none
  if days_left == @inspections[inspection].workshop_days - 1 { inspection } else { none }
}

// The day after a visit, or the end of the plan if that's sooner.
pub fn Fleet.end_of_visit(self, inspection: InspectionId, start: Size) -> Size {
  min(start + @inspections[inspection].workshop_days, @days.size)
}

// These two are negative once the limit is passed, and none if there's no such limit.
pub fn Inspection.km_left(self, counter: Counter) -> Int? { (try @limit_km) - counter.km }

pub fn Inspection.days_left(self, counter: Counter, day: Int) -> Int? {
  counter.done_on + (try @limit_days) - day
}

// A train may run right up to a distance limit, and all through the last day of a calendar limit.
pub fn Inspection.is_passed(self, counter: Counter, day: Int) -> Bool {
  (@limit_km is some(km) and counter.km > km)
    or (@limit_days is some(days) and day - counter.done_on > days)
}
