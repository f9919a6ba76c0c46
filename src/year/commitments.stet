// What one train's pins ask of it in the year: the days that it can't spend in a bay, and the km
// that it has to keep for them.
import ../fleet { Fleet, InspectionId, Pin, Task, check_in }
import ../network { workshop }
import ../score
import ../tracker { Tracker }
import ./due_visit { DueVisit }

// The train needs this many km of an inspection for the pins between the plan and its next visit.
data Reserve { inspection: InspectionId, km: Int }

// `pins` is in order of day. Missing all of those in the plan's own days costs `weight_in_plan`.
pub type Commitments {
  train: Size,
  pins: List<Pin>,
  pub readonly weight_in_plan: Int,
  reserves: List<Reserve> = [],
}

// Has an entry for each train.
pub fn all_in(fleet: Fleet) -> List<Commitments> {
  pins = fleet.pins_by_train(fleet.year_days())
  List.filled_by(pins.size, train => Commitments {
    train,
    pins: pins[train].sorted_by(pin => pin.day),
    weight_in_plan: score.weight_of_pins(fleet, pins[train]),
  })
}

// The pins on the days `from..to`.
fn Commitments.between(self, from: Int, to: Int) -> [Pin] {
  later = @pins[@pins.partition_point(pin => pin.day < from)..]
  later[..later.partition_point(pin => pin.day < to)]
}

pub fn Commitments.outlast_plan(self, fleet: Fleet) -> Bool {
  @pins.last() is some(pin) and pin.day >= fleet.days.size
}

// The pins that fall on a visit's days.
pub fn Commitments.under(self, visit: DueVisit, start: Size) -> Int {
  @between(start, start + visit.length).size
}

// The pins before a visit that the train hasn't the km for, even if it runs nothing else.
pub fn Commitments.out_of_reach(self, fleet: Fleet, visit: DueVisit, start: Size) -> Int {
  if start <= visit.due { return 0 }
  kms = km_for(fleet, @between(visit.earliest, start))
  kms.count(km => km > visit.limits.km)
}

// For each pin, the km from the workshop and back that it takes, along with those before it.
fn km_for(fleet: Fleet, pins: [Pin]) -> List<Int> {
  var km = 0, station = workshop
  pins.map(pin => {
    duty = fleet.duties[pin.duty]
    km += fleet.network.distance(station, duty.from) + duty.km
    station = duty.to
    km + fleet.network.distance(station, workshop)
  })
}

// Has the train keep the km for its pins until a visit that starts after the plan, if it could
// otherwise run short. That's no use if it can't keep them all.
pub fn Commitments.save_for(edit self, fleet: Fleet, visit: DueVisit, start: Size) {
  if not visit.is_first or @out_of_reach(fleet, visit, start) > 0 { return }
  km = km_for(fleet, @between(fleet.days.size, start)).last() else return
  longest_duty = fleet.possible_duties().map(duty => duty.km).max() else panic("one is pinned")
  if visit.limits.km - km < longest_duty * fleet.days.size {
    @reserves.push(Reserve { inspection: visit.inspection, km })
  }
}

pub fn Commitments.has_reserves(self) -> Bool { not @reserves.is_empty() }

// The pins after the plan that these tasks would lose: any that fall on a visit that's still under
// way, and one for each reserve that's been run down.
pub fn Commitments.missed_after(self, fleet: Fleet, tasks: [Task], checks: [InspectionId?]) -> Int {
  last = tasks[tasks.size - 1]
  missed = if last is :visit(_, days_left) {
    @between(tasks.size, tasks.size + days_left).size
  } else {
    0
  }

  if not @has_reserves() { return missed }
  var tracker = Tracker(fleet, @train)
  for day, task in tasks {
    _ = tracker.perform(fleet, day, task)
    if check_in(checks, day) is some(check) { _ = tracker.check(fleet, day, task, check) }
  }

  way_in = fleet.network.distance(tracker.station, workshop)
  missed + @reserves.count(reserve => {
    is_being_done = last is :visit(begun, _) and fleet.resets(begun, reserve.inspection)
    not is_being_done and tracker.left(reserve.inspection).km - way_in < reserve.km
  })
}
