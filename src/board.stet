// The planner's working copy: each train's task on each day, and the duties and bays that are left.
import ./fleet { DutyId, Fleet, InspectionId, Task }
import ./roster { Turn }
import ./tracker

// `tasks` has a list for each train. The other two have an entry for each day.
pub type Board {
  pub readonly tasks: List<List<Task>>,
  pub readonly open_duties: List<List<DutyId>>,
  pub readonly free_bays: List<Int>,
}

// Every train stands spare, once it has finished any visit that began before the month.
pub fn Board.new(fleet: Fleet) -> Board {
  var board = Board {
    tasks: fleet.trains.map(_ => List.filled(fleet.days.size, Task.spare)),
    open_duties: fleet.days.map(day => day.duties),
    free_bays: fleet.days.map(day => day.bays),
  }

  for id, train in fleet.trains {
    :visit(inspection, days_left) = train.last_task else continue
    for day in 0..days_left {
      board.assign(id, day, :visit(inspection, days_left - 1 - day))
    }
  }

  board
}

// Replaces a train's task. A duty has to be open, and a visit needs a free bay.
pub fn Board.assign(edit self, train: Size, day: Size, task: Task) {
  match replace(edit @tasks[train][day], task) {
    :spare => {}
    :duty(duty) => @open_duties[day].push(duty)
    :visit(_, _) => @free_bays[day] += 1
  }

  match task {
    :spare => {}
    :duty(duty) => {
      at = @open_duties[day].find(duty) else panic("the duty is open")
      _ = @open_duties[day].swap_remove(at)
    }
    :visit(_, _) => @free_bays[day] -= 1
  }
}

// Books every day of a visit, or returns false if a bay is lacking on any of them.
pub fn Board.book_visit(
  edit self,
  fleet: Fleet,
  train: Size,
  inspection: InspectionId,
  start: Size,
) -> Bool {
  end = fleet.end_of_visit(inspection, start)
  if @free_bays[start..end].any(free => free <= 0) { return false }
  for day in start..end {
    @assign(train, day, fleet.visit_task(inspection, day - start))
  }

  true
}

pub fn Board.turns(self, fleet: Fleet) -> List<List<Turn>> {
  List.filled_by(@tasks.size, train => tracker.turns_for(fleet, train, @tasks[train]))
}
