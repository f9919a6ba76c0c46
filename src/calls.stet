// Calls trains in for the first draft when the outlook has bookings. Those can fill the workshop
// for weeks, so other visits can't wait until they're due.
import ./board { Board }
import ./fleet { Fleet, InspectionId }
import ./tracker { Tracker }
import ./year/capacity { Capacity }
import ./year/due_visit { DueVisit }
import ./year/latest
import ./year/outlook { Outlook }

// A visit gains too little to be called while more than this share of its cycle is left.
const most_left = 0.8

pub data Call { train: Size, inspection: InspectionId }

// Each train's next visits, as of one morning. Those that are `booked` come with their day, and
// take no `capacity` yet.
type Morning {
  day: Size,
  capacity: Capacity,
  booked: List<(Size, DueVisit)>,
  others: List<DueVisit>,
}

// The visits that should start on `day`: those that are booked, and then those that make way.
pub fn for_day(
  fleet: Fleet,
  outlook: Outlook,
  board: Board,
  trackers: [Tracker],
  day: Size,
) -> List<Call> {
  if not outlook.has_bookings() { return [] }
  var morning = Morning {
    day,
    capacity: Capacity(fleet, outlook.workload, [], []),
    booked: [],
    others: [],
  }

  for train, tracker in trackers { morning.add(fleet, outlook, train, tracker, board) }

  morning.booked.sort_by(((booked_day, _)) => booked_day)

  // The last of these get first choice, which a train that's still inside has the most need of.
  morning.others.sort_by(visit => (visit.earliest, visit.due + visit.length))
  calls = morning.call_booked(fleet)
  calls + morning.call_others(fleet)
}

fn Morning.add(
  edit self,
  fleet: Fleet,
  outlook: Outlook,
  train: Size,
  tracker: Tracker,
  board: Board,
) {
  tasks = board.tasks[train]
  if not outlook.workload.in_service[train] { return }
  var earliest = @day
  if tasks[@day] is :visit(inside, days_left) {
    earliest = @day + days_left + 1

    // The capacity already has any visit from last month.
    if earliest >= fleet.inspections[inside].workshop_days {
      @capacity.book(train, @day, days_left + 1, :end)
    }
  }

  for id, inspection in fleet.inspections {
    if inspection.is_check() { continue }
    if tasks[@day] is :visit(inside, _) and fleet.resets(inside, id) { continue }
    visit = DueVisit(fleet, outlook.workload, train, id, tracker.left(id), earliest)
    if outlook.next_booking(fleet, board, train, id) is some(booking) {
      // Unless the day is firm, it goes by the km that the train has really run.
      @booked.push(
        (if booking.is_firm() or not visit.is_due_by_km() { booking.day } else { visit.due }, visit)
      )
    } else if visit.due < fleet.days.size and F64(visit.due - @day) <= most_left * visit.cycle {
      is_taken_in = fleet.includers(id).any(other => {
        outlook.next_booking(fleet, board, train, other) is some(heavier)
          and heavier.day <= visit.due
      })

      if not is_taken_in { @others.push(visit) }
    }
  }
}

// A booking waits for other visits that it would crowd out, but only until it should have ended.
fn Morning.call_booked(edit self, fleet: Fleet) -> List<Call> {
  var calls = List<Call>()
  for (booked_day, visit) in @booked {
    DueVisit { train, inspection, length, earliest, .. } = visit
    var start = max(booked_day, earliest)
    if start == @day and @day < booked_day + length and @is_in_the_way(fleet, visit) {
      start += @others.map(other => other.length).max() else panic("one is crowded out")
    }

    while start < fleet.days.size and not @capacity.has_bay(start, length, :end) { start += 1 }
    if start < fleet.days.size { @capacity.book(train, start, length, :end) }
    if start == @day { calls.push(Call { train, inspection }) }
  }

  calls
}

fn Morning.is_in_the_way(self, fleet: Fleet, visit: DueVisit) -> Bool {
  var after = copy @capacity
  after.book(visit.train, @day, visit.length, :end)
  (starts, starts_after) = (@latest_starts(fleet, @capacity), @latest_starts(fleet, after))

  // Waiting can't help an inspection that would run out during the visit even if it were just done.
  var lost = 0
  for at, other in @others {
    if other.cycle <= F64(visit.length) { continue }
    if starts_after[at] is none { lost += 1 }
    if starts[at] is none { lost -= 1 }
  }

  lost > 0
}

fn Morning.call_others(edit self, fleet: Fleet) -> List<Call> {
  var calls = List<Call>()
  for at, start in @latest_starts(fleet, @capacity) {
    DueVisit { train, inspection, length, earliest, .. } = @others[at]
    if (start else earliest) == @day
        and @others[at].fits(@capacity, @day, :end, needs_stand_in: true) {
      @capacity.book(train, @day, length, :end)
      calls.push(Call { train, inspection })
    }
  }

  calls
}

fn Morning.latest_starts(self, fleet: Fleet, capacity: Capacity) -> List<Size?> {
  latest.latest_starts(fleet, @others, capacity, needs_stand_in: true)
}
