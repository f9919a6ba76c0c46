// A first plan, made a day at a time. Trains go to the workshop when they're booked or nearly
// due. The others run their pins, and share the rest of the duties with the least empty running.
// Each night ends with its checks. What's in the diary comes before all of that.
import graph
import ./board { Board }
import ./calls { Call }
import ./diary { Diary }
import ./fleet { Fleet }
import ./network { workshop }
import ./tracker { Tracker }
import ./year/outlook { Outlook }

// The cost of pairing a train with a duty that it can't do, which is more than any empty run.
const refused = u32.max_value()

data Request { days_of_work: Int, call: Call }

pub fn first_draft(fleet: Fleet, outlook: Outlook, take kept: Diary = Diary.empty()) -> Board {
  claim if fleet.is_sound() { result.is_sound(fleet) }

  var board = Board(fleet), diary = kept
  var trackers = List.filled_by(fleet.trains.size, train => Tracker(fleet, train))
  for day in 0..fleet.days.size {
    invariant if fleet.is_sound() { is_drafting(board, fleet, day) }

    book_visits(fleet, outlook, edit diary, edit board, trackers, day)
    assign_pins(fleet, edit board, trackers, day)
    assign_duties(fleet, edit board, trackers, day)
    for train, edit tracker in trackers {
      if not tracker.perform(fleet, day, board.tasks[train][day]) { panic("the task was allowed") }
    }

    if fleet.has_checks() {
      book_checks(fleet, outlook, edit diary, edit board, edit trackers, day)
    }
  }

  board
}

spec fn is_drafting(board: Board, fleet: Fleet, blank_from: Int) -> Bool {
  board.is_sound(fleet) and board.is_blank_from(fleet, blank_from)
}

spec fn have_not_moved(trackers: [Tracker], fleet: Fleet) -> Bool {
  every train, tracker in trackers { fleet.trains.get(train)?.station == tracker.station }
}

// The diary's visits, the outlook's calls, and then the most urgent requests, get the bays.
fn book_visits(
  fleet: Fleet,
  outlook: Outlook,
  edit diary: Diary,
  edit board: Board,
  trackers: [Tracker],
  day: Size,
) {
  proved require day > 0 or have_not_moved(trackers, fleet)
  claim if is_drafting(old board, fleet, day + 1) { is_drafting(board, fleet, day + 1) }

  waiting = diary.visits_on(fleet, day)
    + calls.for_day(fleet, outlook, board, trackers, day)
    + requests(fleet, trackers, day)
  for Call { train, inspection } in waiting {
    if board.tasks[train][day] is :spare
        and trackers[train].allows(fleet, day, fleet.visit_task(inspection, 0))
        and diary.admit_visit(fleet, train, inspection, day) {
      _ = board.book_visit(fleet, train, inspection, day)
    }
  }
}

// A train asks for a bay on its last day, or when it has too few km left for the longest duty that
// can be run. It doesn't ask for an inspection that another of its requests includes.
fn requests(fleet: Fleet, trackers: [Tracker], day: Size) -> List<Call> {
  var found = List<Request>()
  for train, left in days_left(fleet, trackers, day) {
    for inspection, days_of_work in left {
      if fleet.inspections[inspection].is_check() { continue }
      if days_of_work <= 0 and not fleet.includers(inspection).any(other => left[other] <= 0) {
        found.push(Request { days_of_work, call: Call { train, inspection } })
      }
    }
  }

  found.sorted_by(request => request.days_of_work).map(request => request.call)
}

// For each train and inspection, the days after `day` that it has left, if it ran the longest duty.
fn days_left(fleet: Fleet, trackers: [Tracker], day: Size) -> List<List<Int>> {
  var longest_day = 1
  for duty in fleet.possible_duties() {
    longest_day = max(longest_day, duty.km + fleet.network.distance(duty.to, workshop))
  }

  trackers.map(tracker => {
    tracker.dues.map(due => min((due.km - tracker.odometer) / longest_day, due.day - day))
  })
}

fn book_checks(
  fleet: Fleet,
  outlook: Outlook,
  edit diary: Diary,
  edit board: Board,
  edit trackers: [Tracker],
  day: Size,
) {
  claim if is_drafting(old board, fleet, day + 1) { is_drafting(board, fleet, day + 1) }

  requested = checks_for(board, check_requests(fleet, outlook, board, trackers, day), day)
  waiting = diary.checks_on(day) + requested
  for Call { train, inspection } in waiting {
    if board.free_nights[day] > 0
        and board.checks[train][day] is none
        and diary.admit_check(train, inspection, day)
        and trackers[train].check(fleet, day, board.tasks[train][day], inspection) {
      board.set_check(train, day, inspection)
    }
  }
}

// Each train's next checks, with the most urgent first. One that's due no sooner than an inspection
// that includes it is left out, unless the train would be out of date while it waited for a visit.
fn check_requests(
  fleet: Fleet,
  outlook: Outlook,
  board: Board,
  trackers: [Tracker],
  day: Size,
) -> List<Request> {
  var found = List<Request>()
  for train, left in days_left(fleet, trackers, day) {
    for inspection in 0..left.size {
      if not trackers[train].allows_check(fleet, board.tasks[train][day], inspection) { continue }
      var days_of_work = left[inspection]
      if outlook.next_booking(fleet, board, train, inspection) is some(booking)
          and booking.is_firm() {
        days_of_work = min(days_of_work, booking.day - 1 - day)
      }

      is_in_date = trackers[train].dues[inspection].day > day
      is_taken_in = fleet.includers(inspection).any(other => {
        left[other] <= max(days_of_work, 0) and (is_in_date or fleet.inspections[other].is_check())
      })

      if not is_taken_in and days_of_work < fleet.days.size - 1 - day {
        found.push(Request { days_of_work, call: Call { train, inspection } })
      }
    }
  }

  found.sorted_by(request => request.days_of_work)
}

// Gives each request the last night with a bay, and returns those that can't wait beyond tonight.
fn checks_for(board: Board, waiting: [Request], day: Size) -> List<Call> {
  var free = copy board.free_nights, taken = Set<(Size, Int)>(), tonight = List<Call>()
  for Request { days_of_work, call } in reverse waiting {
    var night = day + days_of_work
    while night > day and (free[night] <= 0 or taken.has((call.train, night))) { night -= 1 }
    if night > day {
      free[night] -= 1
      taken.add((call.train, night))
    } else {
      tonight.push(call)
    }
  }

  tonight.reversed()
}

fn assign_pins(fleet: Fleet, edit board: Board, trackers: [Tracker], day: Size) {
  claim if is_drafting(old board, fleet, day + 1) { is_drafting(board, fleet, day + 1) }

  for duty in fleet.days[day].duties {
    train = fleet.duties[duty].pinned_train(day) else continue
    if board.tasks[train][day] is :spare and trackers[train].allows(fleet, day, :duty(duty)) {
      board.assign(train, day, :duty(duty))
    }
  }
}

fn assign_duties(fleet: Fleet, edit board: Board, trackers: [Tracker], day: Size) {
  claim if is_drafting(old board, fleet, day + 1) { is_drafting(board, fleet, day + 1) }

  duties = board.open_duties[day]
  var costs = List<u32>()
  for train, tracker in trackers {
    invariant costs.size == train * duties.size
      and offers_only_spares(board, day, costs, duties.size)

    for duty in duties {
      can_run = board.tasks[train][day] is :spare and tracker.allows(fleet, day, :duty(duty))
      costs.push(if can_run { u32(tracker.empty_km_to(fleet, :duty(duty))) } else { refused })
    }
  }

  for train, choice in graph.min_cost_assignment(trackers.size, duties.size, costs) {
    invariant if is_drafting(old board, fleet, day + 1) { is_drafting(board, fleet, day + 1) }
    invariant board.tasks.size == (old board).tasks.size
      and every other in train..board.tasks.size { board.tasks[other] == (old board).tasks[other] }

    at = Int(choice else continue)
    prove if at < duties.size { (train * duties.size + at) / duties.size == train }
    if costs[train * duties.size + at] != refused { board.assign(train, day, :duty(duties[at])) }
  }
}

// `costs` has a row of `width` for each train.
spec fn offers_only_spares(board: Board, day: Size, costs: [u32], width: Int) -> Bool {
  every at, cost in costs {
    cost == refused
      or (width > 0 and board.tasks.get(at / width) is some(row) and row.get(day) == :spare)
  }
}
