// Lists the visits that the trains will need for some inspections, and when each falls due.
import ../fleet { Counter, Fleet, InspectionId }
import ../network { workshop }
import ../tracker { Due, Tracker }
import ./chores { chores_of }
import ./crowd { Crowd }
import ./due_visit { DueVisit }
import ./timetable { Entry, Timetable }
import ./workload { Workload }

// The visits for these inspections, in the order in which they'd end. `queues` has the day on which
// the queue begins, for each train and inspection whose first visit is in one.
pub fn visits_for(
  fleet: Fleet,
  workload: Workload,
  inspections: [InspectionId],
  settled: Timetable,
  queues: Map<(Size, InspectionId), Size>,
) -> List<DueVisit> {
  // Each comes after all that include it.
  order = Set.of(inspections + inspections.flat_map(id => fleet.includers(id)))
    .keys()
    .sorted_by(id => -fleet.inspections[id].includes.size)
  var visits = List<DueVisit>()
  for train, is_in_service in workload.in_service {
    if not is_in_service { continue }
    var own = Timetable { entries: settled.entries.filter(entry => entry.visit.train == train) }
    for id in order {
      if own.entries.any(entry => entry.visit.is_for(other => other == id)) { continue }
      var first = first_visit(fleet, workload, train, id)
      if queues.get((train, id)) is some(queue) {
        first = hastened(fleet, workload, first, inspections, queue)
      }

      needed = visits_from(fleet, workload, first, own)
      own.entries.append(needed.map(visit => Entry { visit, start: visit.due }))
    }

    wanted = own.visits().filter(visit => inspections.has(visit.inspection))
    visits.append(joined(wanted))
  }

  weigh_stand_ins(fleet, workload, settled, edit visits)
  visits.sorted_by(visit => (visit.due + visit.length, visit.earliest, visit.limits.km))
}

// Where the chores need the spare trains, a long visit loses duties even with one to itself. Going
// in early for that saves the rest, but throws away part of a cycle, and so brings the next visit's
// loss nearer. It's only worth as much of a cycle as it saves of that loss.
fn weigh_stand_ins(fleet: Fleet, workload: Workload, settled: Timetable, edit visits: [DueVisit]) {
  chores = chores_of(fleet, workload, settled.visits() + visits, 0, days => days)
  for pool in workload.pools {
    places = List.filled_by(fleet.year_bays.size, day => pool.spare[day % 7])
    crowd = Crowd(fleet.trains.size, places, chores.filter(chore => pool.members[chore.train]))
    for edit visit in visits {
      if not pool.members[visit.train] or visit.length <= 1 { continue }
      lost = crowd.shut_out(visit.train, visit.due, visit.length)
      if lost == 0 { continue }

      // A duty that's lost brings no chore nearer.
      own_chores = chores.filter(chore => chore.train == visit.train and chore.is_frequent())
      with_none = F64(visit.length) * (1.0 - own_chores.sum(chore => chore.share))
      lead = visit.cycle * (with_none - F64(lost)) / F64(lost)
      visit.worth_from = max(visit.worth_from, visit.due - lead.to_int_clamped(0, visit.due))
    }
  }
}

fn first_visit(fleet: Fleet, workload: Workload, train: Size, id: InspectionId) -> DueVisit {
  opening = fleet.trains[train]
  var earliest = if opening.station == workshop and not fleet.inspections[id].is_check() {
    0
  } else {
    1
  }

  var limits = Tracker(fleet, train).left(id)
  if opening.last_task is :visit(begun, days_left) {
    earliest = days_left
    if fleet.resets(begun, id) { limits = limits_from(fleet, id, days_left) }
  }

  DueVisit(fleet, workload, train, id, limits, earliest)
}

fn limits_from(fleet: Fleet, id: InspectionId, morning: Size) -> Due {
  tracker.due_after(fleet.inspections[id], Counter { km: 0, done_on: morning - 1 }, 0)
}

// A train's visits for one inspection, as far as the first that's due after the month. None is
// needed where one of the `others` takes it in.
fn visits_from(
  fleet: Fleet,
  workload: Workload,
  first: DueVisit,
  others: Timetable,
) -> List<DueVisit> {
  (train, id) = (first.train, first.inspection)
  covers = others.entries.filter(other => {
    fleet.is_in_year(other.start) and other.visit.is_for(done => fleet.resets(done, id))
  })

  var visit = copy first, visits = List<DueVisit>(), end = -1
  loop {
    if covers.first_where(other => other.start <= visit.due and other.end() > end) is some(cover) {
      if workload.own_share(fleet, train, id) == 0.0 { return visits }
      end = cover.end()
    } else {
      visits.push(visit)
      if visit.due >= fleet.month_days { return visits }
      end = visit.due + visit.length
    }

    // A train has one check a night.
    earliest = if fleet.inspections[id].is_check() { end + 1 } else { end }
    visit = DueVisit {
      ..DueVisit(fleet, workload, train, id, limits_from(fleet, id, end), earliest),
      is_first: false,
    }
  }
}

// If one of the `inspections` that a visit includes falls due while it's queuing, the train takes
// an earlier place in the queue, and needs no second visit.
fn hastened(
  fleet: Fleet,
  workload: Workload,
  visit: DueVisit,
  inspections: [InspectionId],
  queue: Size,
) -> DueVisit {
  var limits = visit.limits
  for id in fleet.inspections[visit.inspection].includes {
    lighter = first_visit(fleet, workload, visit.train, id)
    if inspections.has(id) and lighter.length > 0 and queue <= lighter.due < visit.due {
      limits = Due {
        km: min(limits.km, lighter.limits.km),
        day: min(limits.day, lighter.limits.day),
      }
    }
  }

  DueVisit(fleet, workload, visit.train, visit.inspection, limits, visit.earliest)
}

// A date may pass while the train is in a bay for something else, so visits that would overlap are
// made back to back, and neither is brought forward for the other.
fn joined(own: [DueVisit]) -> List<DueVisit> {
  var visits = List<DueVisit>()
  for visit in own.sorted_by(visit => (visit.due, -visit.length)) {
    if edit visits.last_where(other => not other.is_due_by_km()) is some(last)
        and not visit.is_due_by_km()
        and visit.is_first
        and visit.due < last.due + last.length {
      last.length += visit.length
      last.followers.push(visit)
    } else {
      visits.push(visit)
    }
  }

  visits
}
