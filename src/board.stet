// The planner's working copy: each train's task on each day and check on each night, and the duties
// and bays that are left.
import ./fleet { Day, DutyId, Fleet, InspectionId, Task, still_inside }
import ./network { workshop }
import ./promises {
  length_of, may_follow, fits_the_bays, fits_the_nights, stays_overnight, keeps_every_rule,
  keeps_own_rules, shares_out_duties,
}
import ./roster { Roster, Turn }
import ./tracker { eve_of, is_workable }

part proofs/board

// `tasks` and `checks` have a list for each train. The others have an entry for each day.
// `free_nights` has the bays that are free on the night after it. To save the search time, it and
// the lists in `checks` are empty if the fleet has no checks.
pub type Board {
  pub readonly tasks: List<List<Task>>,
  pub readonly checks: List<List<InspectionId?>>,
  pub readonly open_duties: List<List<DutyId>>,
  pub readonly free_bays: List<Int>,
  pub readonly free_nights: List<Int>,
  pub readonly days: ProofOnly<List<Day>>,
}
  claim @open_duties.size == @days.size and @free_bays.size == @days.size
  claim every row in @tasks { row.size == @days.size }
  claim (@free_nights.size == @days.size or @free_nights.size == 0) and @checks.size == @tasks.size
  claim every row in @checks { row.size == @free_nights.size }
  // Each bay is free or holds a train, and each duty is open or has one.
  claim every day, today in @days { @free_bays[day] + trains_inside(@tasks, day) == today.bays }
  claim every day, free in @free_nights {
    free + trains_staying(@tasks, day) + trains_checked(@checks, day) == @days[day].bays
  }
  claim every day, today in @days {
    every duty: DutyId {
      @open_duties[day].count_of(duty) + trains_on(@tasks, day, duty) == today.duties.count_of(duty)
    }
  }

pub spec fn bays_used(task: Task) -> Int {
  if task is :visit(_, _) { 1 } else { 0 }
}

spec fn trains_inside(tasks: [List<Task>], day: Size) -> Int {
  tasks.count(row => day < row.size and row[day] is :visit(_, _))
}

spec fn trains_staying(tasks: [List<Task>], day: Size) -> Int {
  tasks.count(row => day < row.size and stays_overnight(row[day]))
}

spec fn trains_checked(checks: [List<InspectionId?>], day: Size) -> Int {
  checks.count(row => day < row.size and row[day] is not none)
}

// The bays that a train takes on the night after a task.
pub fn night_bays(task: Task, check: InspectionId?) -> Int {
  (if task.goes_on() { 1 } else { 0 }) + if check is none { 0 } else { 1 }
}

spec fn trains_on(tasks: [List<Task>], day: Size, duty: DutyId) -> Int {
  tasks.count(row => day < row.size and row[day] == :duty(duty))
}

// What the draft and the search have to keep true, if the board is to give a plan.
pub spec fn Board.is_sound(self, fleet: Fleet) -> Bool {
  @days == fleet.days
    and @tasks.size == fleet.trains.size
    and (every free in @free_bays { free >= 0 })
    and (every free in @free_nights { free >= 0 })
    and every train, row in @tasks { is_workable(fleet, train, row) }
}

// From `day` on, the trains have nothing to do but finish their visits.
pub spec fn Board.is_blank_from(self, fleet: Fleet, day: Int) -> Bool {
  every train, row in @tasks {
    every later, task in row {
      later < day
        or task is :spare
        or (eve_of(fleet, train, row, later) is :visit(_, left) and left > 0)
    }
  }
}

// Every train stands spare, once it has finished any visit that began before the month.
pub fn Board.new(fleet: Fleet) -> Board {
  claim if fleet.is_sound() { result.is_sound(fleet) and result.is_blank_from(fleet, 0) }

  nights = fleet.days[..if fleet.has_checks() { fleet.days.size } else { 0 }]
  var board = Board {
    tasks: fleet.trains.map(_ => List.filled(fleet.days.size, Task.spare)),
    checks: fleet.trains.map(_ => List<InspectionId?>.filled(nights.size, none)),
    open_duties: fleet.days.map(day => day.duties),
    free_bays: fleet.days.map(day => day.bays),
    free_nights: nights.map(day => day.bays),
    days: proof_only(fleet.days),
  }

  for id, train in fleet.trains {
    :visit(inspection, days_left) = train.last_task else continue
    for day in 0..days_left {
      invariant has_resumed(board, fleet, id, day)

      board.assign(id, day, :visit(inspection, days_left - 1 - day))
    }
  }

  proof resumed_board_is_sound(board, fleet)
  board
}

// Replaces a train's task. A duty has to be open, and a visit needs a free bay.
pub fn Board.assign(edit self, train: Size, day: Size, task: Task) {
  claim @days == old @days
    and @tasks == (old @tasks).with_item_at(train, (old @tasks)[train].with_item_at(day, task))
  claim @free_bays == (old @free_bays).with_item_at(
    day,
    (old @free_bays)[day] + bays_used((old @tasks)[train][day]) - bays_used(task),
  )
  claim @checks == old @checks and every night, free in @free_nights {
    change = if night == day {
      night_bays((old @tasks)[train][day], none) - night_bays(task, none)
    } else {
      0
    }

    free == (old @free_nights)[night] + change
  }

  claim @free_nights.size == old @free_nights.size

  if day < @free_nights.size {
    @free_nights[day] += night_bays(@tasks[train][day], none) - night_bays(task, none)
  }

  match replace(edit @tasks[train][day], task) {
    :spare => {}
    :duty(duty) => @open_duties[day].push(duty)
    :visit(_, _) => @free_bays[day] += 1
  }

  match task {
    :spare => {}
    :duty(duty) => {
      at = @open_duties[day].find(duty) else panic("the duty is open")
      _ = @open_duties[day].swap_remove(at)
    }
    :visit(_, _) => @free_bays[day] -= 1
  }
}

// Replaces a train's check on the night after `day`. A new one needs a free bay.
pub fn Board.set_check(edit self, train: Size, day: Size, check: InspectionId?) {
  claim @days == old @days and @tasks == old @tasks and @free_bays == old @free_bays
  claim @checks == (old @checks).with_item_at(train, (old @checks)[train].with_item_at(day, check))
  claim @free_nights == (old @free_nights).with_item_at(
    day,
    (old @free_nights)[day]
      + night_bays(:spare, (old @checks)[train][day])
      - night_bays(:spare, check),
  )

  @free_nights[day] += night_bays(:spare, @checks[train][day]) - night_bays(:spare, check)
  @checks[train][day] = check
}

// Books every day of a visit, or returns false if a bay is lacking on any of its days or nights.
pub fn Board.book_visit(
  edit self,
  fleet: Fleet,
  train: Size,
  inspection: InspectionId,
  start: Size,
) -> Bool {
  claim if (old self).can_book(fleet, train, start) {
    @is_sound(fleet) and @is_blank_from(fleet, start + 1)
  }

  spec before = self
  end = fleet.end_of_visit(inspection, start)
  if @free_bays[start..end].any(free => free <= 0) { return false }
  if any day in start..min(end, @free_nights.size) {
    fleet.visit_task(inspection, day - start).goes_on() and @free_nights[day] <= 0
  } {
    return false
  }

  for day in start..end {
    // The visit's days so far are booked, and nothing else has changed.
    invariant has_booked(before, self, fleet, train, inspection, start, day)

    @assign(train, day, fleet.visit_task(inspection, day - start))
  }

  proof booked_board_is_sound(before, self, fleet, train, inspection, start, end)
  true
}

spec fn Board.can_book(self, fleet: Fleet, train: Size, start: Size) -> Bool {
  @is_sound(fleet)
    and @is_blank_from(fleet, start + 1)
    and train < @tasks.size
    and @tasks[train].get(start) == :spare
    and (start > 0 or fleet.trains[train].station == workshop)
}

pub fn Board.turns(self, fleet: Fleet) -> List<List<Turn>> {
  claim if fleet.is_sound() and @is_sound(fleet) { keeps_every_rule(fleet, result) }

  turns = List.filled_by(
    @tasks.size,
    train => tracker.turns_for(fleet, train, @tasks[train], @checks[train]),
  )
  proof dropping_keeps_shared_rules(self, fleet, turns)
  turns
}
