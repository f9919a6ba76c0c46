// Why the trains of a sound board keep the rules that they share: a task or a check can be dropped
// on the way to the plan, but none is added.
part of board

spec fn only_drops(tasks: [List<Task>], turns: [List<Turn>]) -> Bool {
  turns.size == tasks.size and every train, row in turns {
    row.size == tasks[train].size
      and every day, turn in row { turn.task == tasks[train][day] or turn.task is :spare }
  }
}

spec fn only_drops_checks(checks: [List<InspectionId?>], turns: [List<Turn>]) -> Bool {
  turns.size == checks.size and every train, row in turns {
    every day, turn in row {
      turn.check is none or (day < checks[train].size and checks[train][day] is not none)
    }
  }
}

proof fn dropping_keeps_shared_rules(board: Board, fleet: Fleet, turns: [List<Turn>]) {
  require only_drops(board.tasks, turns), only_drops_checks(board.checks, turns)
  claim if fleet.is_sound() and board.is_sound(fleet) {
    shares_out_duties(fleet, turns)
      and fits_the_bays(fleet, turns)
      and fits_the_nights(fleet, turns)
  }

  prove every day in 0..board.days.size {
    every duty in 0..fleet.duties.size {
      turns.count(row => day < row.size and row[day].task == :duty(duty))
        <= trains_on(board.tasks, day, duty)
    }
  }

  prove every day in 0..board.days.size {
    turns.count(row => day < row.size and row[day].check is not none)
        <= trains_checked(board.checks, day)
      and turns.count(row => day < row.size and stays_overnight(row[day].task))
        <= trains_staying(board.tasks, day)
      and trains_staying(board.tasks, day) <= trains_inside(board.tasks, day)
      and (day < board.free_nights.size or trains_checked(board.checks, day) == 0)
  }
}

// How far `Board.new` has got: through the trains before `next`, and that one's first `days`.
spec fn has_resumed(board: Board, fleet: Fleet, next: Size, days: Size) -> Bool {
  board.days == fleet.days
    and board.tasks.size == fleet.trains.size
    and (every row in board.checks {
      every check in row { check is none }
    })
    and every train, row in board.tasks {
      every day, task in row {
        if (train, day) < (next, days)
            and fleet.trains[train].last_task is :visit(id, left)
            and day < left {
          task is :visit(same, rest) and same == id and rest == left - 1 - day
        } else {
          task is :spare
        }
      }
    }
}

proof fn resumed_board_is_sound(board: Board, fleet: Fleet) {
  require has_resumed(board, fleet, fleet.trains.size, 0)
  claim if fleet.is_sound() { board.is_sound(fleet) and board.is_blank_from(fleet, 0) }
}

// `after` is `before` with the days `start..end` of a visit.
spec fn has_booked(
  before: Board,
  after: Board,
  fleet: Fleet,
  train: Size,
  inspection: InspectionId,
  start: Size,
  end: Int,
) -> Bool {
  after.days == before.days
    and after.tasks.size == before.tasks.size
    and (every day, free in after.free_bays {
      if start <= day < end { free >= 0 } else { free == before.free_bays[day] }
    })
    and after.free_nights.size == before.free_nights.size
    and (every day, free in after.free_nights {
      if start <= day < end {
        free >= min(before.free_nights[day], 0)
      } else {
        free == before.free_nights[day]
      }
    })
    and every other, row in after.tasks {
      if other != train {
        row == before.tasks[other]
      } else {
        every day, task in row {
          if start <= day < end {
            task is :visit(id, left)
              and id == inspection
              and left == length_of(fleet, id) - 1 - (day - start)
          } else {
            task == before.tasks[train][day]
          }
        }
      }
    }
}

proof fn booked_board_is_sound(
  before: Board,
  after: Board,
  fleet: Fleet,
  train: Size,
  inspection: InspectionId,
  start: Size,
  end: Size,
) {
  require has_booked(before, after, fleet, train, inspection, start, end)
  require inspection < fleet.inspections.size,
    end == min(start + length_of(fleet, inspection), fleet.days.size)
  claim if before.can_book(fleet, train, start) {
    after.is_sound(fleet) and after.is_blank_from(fleet, start + 1)
  }

  if not before.can_book(fleet, train, start) { return }
  prove every day in start..fleet.days.size { before.tasks[train][day] is :spare }
  prove is_workable(fleet, train, after.tasks[train])
}
