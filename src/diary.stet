// Visits and checks that a draft has to keep. It may add others only where these leave room.
import ./board { Board }
import ./calls { Call }
import ./fleet { Fleet, InspectionId, check_in }

// An empty diary has no `board`, and admits anything.
pub type Diary { board: Board? }

pub fn Diary.empty() -> Diary { Diary { board: none } }

pub fn Diary.of(take board: Board) -> Diary { Diary { board } }

// The visits that start on `day`.
pub fn Diary.visits_on(self, fleet: Fleet, day: Size) -> List<Call> {
  board = @board else return []
  var found = List<Call>()
  for train, tasks in board.tasks {
    if fleet.visit_begun_by(tasks[day]) is some(inspection) {
      found.push(Call { train, inspection })
    }
  }

  found
}

// The checks on the night after `day`.
pub fn Diary.checks_on(self, day: Size) -> List<Call> {
  board = @board else return []
  var found = List<Call>()
  for train, checks in board.checks {
    if checks[day] is some(inspection) { found.push(Call { train, inspection }) }
  }

  found
}

// Returns whether the diary has this visit, once it has been added if there's room.
pub fn Diary.admit_visit(
  edit self,
  fleet: Fleet,
  train: Size,
  inspection: InspectionId,
  start: Size,
) -> Bool {
  edit board = @board else return true
  if fleet.visit_begun_by(board.tasks[train][start]) == inspection { return true }
  is_free = every day in start..fleet.end_of_visit(inspection, start) {
    board.tasks[train][day] is :spare
      and (check_in(board.checks[train], day) is none
        or not fleet.visit_task(inspection, day - start).goes_on())
  }

  is_free and board.book_visit(fleet, train, inspection, start)
}

// The same for a check on the night after `day`.
pub fn Diary.admit_check(edit self, train: Size, check: InspectionId, day: Size) -> Bool {
  edit board = @board else return true
  if board.checks[train][day] is none and board.free_nights[day] > 0 {
    board.set_check(train, day, check)
  }

  board.checks[train][day] == check
}
