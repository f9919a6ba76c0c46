// Why the trains of a sound board keep the rules that they share: a task can be dropped on the way
// to the plan, but none is added.
part of board

spec fn only_drops(tasks: [List<Task>], turns: [List<Turn>]) -> Bool {
  turns.size == tasks.size and every train, row in turns {
    row.size == tasks[train].size
      and every day, turn in row { turn.task == tasks[train][day] or turn.task is :spare }
  }
}

proof fn dropping_keeps_shared_rules(board: Board, fleet: Fleet, turns: [List<Turn>]) {
  require only_drops(board.tasks, turns)
  claim if fleet.is_sound() and board.is_sound(fleet) {
    shares_out_duties(fleet, turns) and fits_the_bays(fleet, turns)
  }

  prove every day in 0..board.days.size {
    turns.count(row => day < row.size and row[day].task is :visit(_, _))
      <= trains_inside(board.tasks, day)
  }

  prove every day in 0..board.days.size {
    every duty in 0..fleet.duties.size {
      turns.count(row => day < row.size and row[day].task == :duty(duty))
        <= trains_on(board.tasks, day, duty)
    }
  }
}
