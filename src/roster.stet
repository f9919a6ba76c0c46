// What one train does on each day, and the places, distances and counters that follow from that.
// The rules and the report both read a plan through this module. The planner keeps its own count.
import ./fleet { Counter, Fleet, InspectionId, Task, Train }
import ./network { Km, Station, workshop }

// One day of one train. If the task doesn't end at `night`, the train runs there empty that
// evening. Any `check` comes after that.
pub data Turn { task: Task, night: Station, check: InspectionId? = none }

// `id` is the train's position in the fleet.
pub data Roster { fleet: read Fleet, id: Size, turns: [Turn] }

pub fn Roster.train(self) -> read Train { @fleet.trains[@id] }

pub fn Roster.task_before(self, day: Size) -> Task {
  if day == 0 { @train().last_task } else { @turns[day - 1].task }
}

// Where the train spent the night before `day`.
pub fn Roster.morning(self, day: Size) -> Station {
  if day == 0 { @train().station } else { @turns[day - 1].night }
}

// Where the day's task ends.
pub fn Roster.evening(self, day: Size) -> Station {
  if @turns[day].task is :duty(duty) { @fleet.duties[duty].to } else { @morning(day) }
}

pub fn Roster.duty_km(self, day: Size) -> Km {
  if @turns[day].task is :duty(duty) { @fleet.duties[duty].km } else { 0 }
}

pub fn Roster.empty_km(self, day: Size) -> Km {
  @fleet.network.distance(@evening(day), @turns[day].night)
}

pub fn Roster.km(self, day: Size) -> Int {
  claim if @id < @fleet.trains.size { result == @km_run(day) }

  @duty_km(day) + @empty_km(day)
}

// One of the train's counters on the morning of `day`.
pub fn Roster.counter(self, inspection: InspectionId, day: Size) -> Counter {
  // A counter holds all that the train has run since this inspection, or one that includes it, was
  // last finished.
  claim @is_counter(inspection, day, result)
  claim result.km == @km_since(inspection, day) and result.done_on == @last_done(inspection, day)

  var counter = @train().counters[inspection]
  for past in 0..day {
    counter = @after_day(inspection, past, counter)
    if @turns[past].check is some(done) and @fleet.resets(done, inspection) {
      counter = Counter { km: 0, done_on: past }
    }
  }

  counter
}

// The same when the train stops for the night of `day`, before any check.
pub fn Roster.night_counter(self, inspection: InspectionId, day: Size) -> Counter {
  claim result.km == @km_by_night(inspection, day)
    and result.done_on == @done_by_night(inspection, day)

  @after_day(inspection, day, @counter(inspection, day))
}

fn Roster.after_day(self, inspection: InspectionId, day: Size, morning: Counter) -> Counter {
  if @turns[day].task is :visit(done, 0) and @fleet.resets(done, inspection) {
    return Counter { km: @km(day), done_on: day }
  }

  Counter { ..morning, km: morning.km + @km(day) }
}

// Whether the train stands idle on `day` because of this inspection: it's past one of its limits,
// or couldn't reach the workshop without passing one.
pub fn Roster.is_stood_down(self, inspection: InspectionId, day: Size) -> Bool {
  proved require @id < @fleet.trains.size
  claim result == @is_stuck(inspection, day)

  if @turns[day].task is not :spare or @km(day) > 0 { return false }
  var on_arrival = @counter(inspection, day)
  on_arrival.km += @fleet.network.distance(@morning(day), workshop)
  @fleet.inspections[inspection].is_passed(on_arrival, day)
}

spec fn Roster.is_counter(self, inspection: InspectionId, day: Size, counter: Counter) -> Bool {
  opening = @train().counters[inspection]
  if @turns[..day].find_last_where(turn => turn_resets(@fleet, turn, inspection))
      is some(finished) {
    // A check comes after that evening's empty run, and the end of a visit before it.
    from = if check_resets(@fleet, @check_on(finished), inspection) {
      finished + 1
    } else {
      finished
    }

    counter.done_on == finished and counter.km == @km_between(from, day)
  } else {
    counter.done_on == opening.done_on and counter.km == opening.km + @km_between(0, day)
  }
}

spec fn turn_resets(fleet: Fleet, turn: Turn, id: InspectionId) -> Bool {
  visit_resets(fleet, turn.task, id) or check_resets(fleet, turn.check, id)
}

spec fn Roster.km_between(self, from: Size, to: Size) -> Int {
  if to <= from { 0 } else { @km_between(from, to - 1) + @km_run(to - 1) }
}

// The words that the rules are stated in. A spec needs a value for every input, so a train, a day,
// a duty or a station that doesn't exist counts as spare, or as 0.
pub spec fn Roster.task_on(self, day: Int) -> Task {
  if day < 0 {
    @fleet.trains.get(@id)?.last_task else :spare
  } else {
    @turns.get(day)?.task else :spare
  }
}

// The check on the night after `day`. The night before the month is already over.
pub spec fn Roster.check_on(self, day: Int) -> InspectionId? {
  turn = @turns.get(day) else return none
  turn.check
}

// Where the train spent the night before `day`.
pub spec fn Roster.slept_at(self, day: Int) -> Station {
  if day <= 0 { @fleet.trains.get(@id)?.station else 0 } else { @turns.get(day - 1)?.night else 0 }
}

// Where the day's task leaves the train, before any empty run.
pub spec fn Roster.ends_at(self, day: Int) -> Station {
  if @task_on(day) is :duty(id) { @fleet.duties.get(id)?.to else 0 } else { @slept_at(day) }
}

// Whether `id` has been done once `done` has.
pub spec fn takes_in(fleet: Fleet, done: InspectionId, id: InspectionId) -> Bool {
  done == id or (fleet.inspections.get(done) is some(inspection) and inspection.includes.has(id))
}

// The task is the last day of a visit that takes in `id`.
pub spec fn visit_resets(fleet: Fleet, task: Task, id: InspectionId) -> Bool {
  task is :visit(done, 0) and takes_in(fleet, done, id)
}

pub spec fn check_resets(fleet: Fleet, check: InspectionId?, id: InspectionId) -> Bool {
  check is some(done) and takes_in(fleet, done, id)
}

// The km that count toward an inspection on the morning of `day`.
pub spec fn Roster.km_since(self, inspection: InspectionId, day: Int) -> Int {
  if day <= 0 { return @opening(inspection).km }
  if check_resets(@fleet, @check_on(day - 1), inspection) { return 0 }
  if visit_resets(@fleet, @task_on(day - 1), inspection) { return @km_run(day - 1) }
  @km_since(inspection, day - 1) + @km_run(day - 1)
}

// The day on which an inspection was last finished, as of the morning of `day`.
pub spec fn Roster.last_done(self, inspection: InspectionId, day: Int) -> Int {
  if day <= 0 { return @opening(inspection).done_on }
  if check_resets(@fleet, @check_on(day - 1), inspection) { return day - 1 }
  if visit_resets(@fleet, @task_on(day - 1), inspection) {
    day - 1
  } else {
    @last_done(inspection, day - 1)
  }
}

// The same two when the train stops for the night of `day`. That night's check doesn't count yet.
pub spec fn Roster.km_by_night(self, inspection: InspectionId, day: Int) -> Int {
  before = if visit_resets(@fleet, @task_on(day), inspection) {
    0
  } else {
    @km_since(inspection, day)
  }

  before + @km_run(day)
}

pub spec fn Roster.done_by_night(self, inspection: InspectionId, day: Int) -> Int {
  if visit_resets(@fleet, @task_on(day), inspection) { day } else { @last_done(inspection, day) }
}

// The train doesn't move on `day`, and is out of date or hasn't the km to get to the workshop.
pub spec fn Roster.is_stuck(self, inspection: InspectionId, day: Int) -> Bool {
  opaque

  limits = @fleet.inspections.get(inspection) else return false
  way_back = @fleet.network.route_km(@slept_at(day), workshop)
  @task_on(day) is :spare
    and @km_run(day) == 0
    and ((limits.limit_km is some(km) and @km_since(inspection, day) + way_back > km)
      or (limits.limit_days is some(days) and day > @last_done(inspection, day) + days))
}

pub spec fn Roster.opening(self, inspection: InspectionId) -> Counter {
  train = @fleet.trains.get(@id) else return Counter { km: 0, done_on: 0 }
  train.counters.get(inspection) else Counter { km: 0, done_on: 0 }
}

pub spec fn Roster.km_run(self, day: Int) -> Int {
  claim result >= 0

  turn = @turns.get(day) else return 0
  if turn.task is :duty(id) {
    duty = @fleet.duties.get(id) else return 0
    return duty.km + @fleet.network.route_km(duty.to, turn.night)
  }

  train = @fleet.trains.get(@id) else return 0
  @fleet.network.route_km(if day == 0 { train.station } else { @turns[day - 1].night }, turn.night)
}
