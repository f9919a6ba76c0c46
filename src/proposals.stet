// Thinks up trades at random, leaning toward those that have a chance of helping.
import random { Rng }
import ./board { Board }
import ./fleet { Fleet, InspectionId }
import ./nights { Scheduler }
import ./trade { Seam, Trade }

type Idea = swap_days | move_visit | add_visit | drop_visit | cover_duty

table idea_for(roll: Int) -> Idea {
  0..=54  => :swap_days
  55..=84 => :move_visit
  85..=89 => :add_visit
  90..=92 => :drop_visit
  else    => :cover_duty
}

// How many trains are tried in search of a good partner, before any will do.
const partner_tries = 20

// How many days a visit or a check usually moves, at most.
const visit_reach = 3

// Where there are checks, this share of the trades changes nothing else.
const for_checks_alone = 0.15

// The share of other trades that keep their checks, since the scheduler's aren't always the best.
const keeping_checks = 0.1

// Writes a proposal into `trade`, or returns false if the idea came to nothing.
pub fn propose(
  fleet: Fleet,
  scheduler: Scheduler?,
  board: Board,
  edit rng: Rng,
  edit trade: Trade,
) -> Bool {
  claim if result and fleet.is_sound() and board.is_sound(fleet) { trade.is_sound(fleet, board) }

  nights = scheduler else return change_tasks(fleet, board, edit rng, edit trade)
  if rng.chance(for_checks_alone) {
    return change_checks(fleet, nights, board, edit rng, edit trade)
  }

  if not change_tasks(fleet, board, edit rng, edit trade) { return false }
  if not rng.chance(keeping_checks) { trade.redo_checks(fleet, nights, board, shunned: none) }
  true
}

// Moves a visit, and gives its train open duties on the days that it no longer takes. That costs
// no cover even if there's no stand-in, and makes room for the next in a queue.
pub fn slide_visit(
  fleet: Fleet,
  scheduler: Scheduler?,
  board: Board,
  edit rng: Rng,
  edit trade: Trade,
) -> Bool {
  claim if result and fleet.is_sound() and board.is_sound(fleet) { trade.is_sound(fleet, board) }

  (train, from) = (rng.below(fleet.trains.size), rng.below(fleet.days.size))
  (old_start, inspection) = next_visit(fleet, board, train, from) else return false
  trade.begin(board, train, train)
  start = day_near(fleet, edit rng, old_start)
  if not (trade.clear(fleet, old_start) and trade.put_visit(fleet, inspection, start)) {
    return false
  }

  for day in old_start..fleet.end_of_visit(inspection, old_start) {
    duty =
      rng.choice(board.open_duties[day].filter(id => fleet.duties[id].suits[train])) else continue
    if trade.own.tasks[day] is :spare { _ = trade.put_duty(fleet, duty, day) }
  }

  if scheduler is some(nights) { trade.redo_checks(fleet, nights, board, shunned: none) }
  true
}

// A train that has a check gives up its bay, or moves or drops the check. Another may get one.
fn change_checks(
  fleet: Fleet,
  scheduler: Scheduler,
  board: Board,
  edit rng: Rng,
  edit trade: Trade,
) -> Bool {
  claim if result and fleet.is_sound() and board.is_sound(fleet) { trade.is_sound(fleet, board) }

  (day, other) = (rng.below(fleet.days.size), rng.below(fleet.trains.size))
  train = pick_train(fleet, edit rng, one => board.checks[one][day] is not none)
  if rng.chance(0.5) {
    trade.begin(board, train, other)
    trade.redo_checks(fleet, scheduler, board, shunned: day)
  } else if board.checks[train][day] is some(check) and rng.chance(0.7) {
    trade.begin(board, train, train)
    trade.put_check(day, none)
    if rng.chance(0.8) { trade.put_check(day_near(fleet, edit rng, day), check) }
  } else {
    trade.begin(board, other, other)
    trade.put_check(day, scheduler.checks[rng.below(scheduler.checks.size)])
  }

  true
}

fn change_tasks(fleet: Fleet, board: Board, edit rng: Rng, edit trade: Trade) -> Bool {
  claim if result and fleet.is_sound() and board.is_sound(fleet) { trade.is_sound(fleet, board) }

  train = rng.below(fleet.trains.size)
  day = rng.below(fleet.days.size)
  match idea_for(rng.below(100)) {
    :swap_days => swap_days(fleet, board, edit rng, edit trade, train, day)
    :move_visit => {
      (old_start, inspection) = next_visit(fleet, board, train, day) else return false
      start = day_near(fleet, edit rng, old_start)
      trade.begin(board, train, stand_in(fleet, board, edit rng, train, start))
      trade.clear(fleet, old_start) and make_visit(fleet, edit rng, edit trade, inspection, start)
    }
    :add_visit => {
      if fleet.inspections.is_empty() { return false }
      inspection = rng.below(fleet.inspections.size)
      if fleet.inspections[inspection].is_check() { return false }
      trade.begin(board, train, stand_in(fleet, board, edit rng, train, day))
      make_visit(fleet, edit rng, edit trade, inspection, day)
    }
    :drop_visit => {
      (start, _) = next_visit(fleet, board, train, day) else return false
      trade.begin(board, train, train)
      trade.clear(fleet, start)
    }
    :cover_duty => {
      duty = rng.choice(board.open_duties[day]) else return false
      spare = pick_train(fleet, edit rng, other => {
        board.tasks[other][day] is :spare and fleet.duties[duty].suits[other]
      })

      trade.begin(board, spare, spare)
      trade.put_duty(fleet, duty, day)
    }
  }
}

fn day_near(fleet: Fleet, edit rng: Rng, day: Size) -> Size {
  reach = if rng.chance(0.9) { visit_reach } else { fleet.days.size }
  rng.between(max(day - reach, 0), min(day + reach, fleet.days.size - 1))
}

// This is what steers mileage: one train gets the other's longer duties for a few days.
fn swap_days(
  fleet: Fleet,
  board: Board,
  edit rng: Rng,
  edit trade: Trade,
  train: Size,
  day: Size,
) -> Bool {
  seam = Seam(fleet, train, board.tasks[train], day)
  is_anywhere = rng.chance(0.1)
  partner = pick_train(fleet, edit rng, other => {
    other != train and (is_anywhere or seam.fits(Seam(fleet, other, board.tasks[other], day)))
  })

  end = if rng.chance(0.7) { day + 1 } else { rng.between(day + 1, fleet.days.size) }
  trade.begin(board, train, partner)
  trade.swap_days(fleet, day, end, is_seamless: rng.chance(0.9))
  trade.has_partner()
}

// Hands the days of a new visit to the trade's partner, and books it.
fn make_visit(
  fleet: Fleet,
  edit rng: Rng,
  edit trade: Trade,
  inspection: InspectionId,
  start: Size,
) -> Bool {
  trade.swap_days(fleet, start, fleet.end_of_visit(inspection, start), is_seamless: rng.chance(0.8))
  trade.put_visit(fleet, inspection, start)
}

// A train that could take over `train`'s work from `day`. A spare train needs none but itself.
fn stand_in(fleet: Fleet, board: Board, edit rng: Rng, train: Size, day: Size) -> Size {
  if board.tasks[train][day] is :spare and rng.chance(0.5) { return train }
  pick_train(fleet, edit rng, other => board.tasks[other][day] is not :duty(_))
}

fn pick_train(fleet: Fleet, edit rng: Rng, is_good: fn(Size) -> Bool) -> Size {
  for _ in 0..partner_tries {
    train = rng.below(fleet.trains.size)
    if is_good(train) { return train }
  }

  rng.below(fleet.trains.size)
}

// The first of a train's visits that starts on `day` or later.
fn next_visit(fleet: Fleet, board: Board, train: Size, day: Size) -> (Size, InspectionId)? {
  for start in day..fleet.days.size {
    if fleet.visit_begun_by(board.tasks[train][start]) is some(inspection) {
      return (start, inspection)
    }
  }

  none
}
