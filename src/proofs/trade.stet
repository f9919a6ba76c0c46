// Why each edit keeps visits whole, and what a trade does to the board.
part of trade

// This side is `base`, with `other`'s tasks on the days `from..to`.
spec fn Side.is_spliced(self, base: Side, other: Side, from: Int, to: Int) -> Bool {
  @train == base.train
    and @checks == base.checks
    and @tasks.size == base.tasks.size
    and every day, task in @tasks {
      if from <= day < to { other.tasks.get(day) == task } else { task == base.tasks[day] }
    }
}

spec fn Side.is_between_visits(self, fleet: Fleet, day: Int) -> Bool {
  day >= fleet.days.size or not (eve_of(fleet, @train, @tasks, day) is :visit(_, left) and left > 0)
}

proof fn splice_is_whole(fleet: Fleet, side: Side, base: Side, other: Side, from: Int, to: Int) {
  require base.is_whole(fleet),
    other.is_whole(fleet),
    side.is_spliced(base, other, from, to),
    0 <= from < to
  require base.is_between_visits(fleet, from), other.is_between_visits(fleet, from)
  require base.is_between_visits(fleet, to), other.is_between_visits(fleet, to)
  claim side.is_whole(fleet)
}

proof fn visit_is_not_too_long(fleet: Fleet, side: Side, day: Size) {
  require fleet.is_sound(), side.is_whole(fleet), day <= side.tasks.size
  decreases day
  claim if eve_of(fleet, side.train, side.tasks, day) is :visit(id, left) {
    left < length_of(fleet, id)
  }

  if day > 0 { visit_is_not_too_long(fleet, side, day - 1) }
}

// One day of a visit says what its `other` days are.
proof fn visit_spans(fleet: Fleet, side: Side, day: Size, other: Size) {
  require side.is_whole(fleet), day < side.tasks.size, other < side.tasks.size
  decreases max(day - other, other - day)
  claim if side.tasks[day] is :visit(id, left)
      and left < length_of(fleet, id)
      and 0 <= left + day - other < length_of(fleet, id) {
    side.tasks[other] is :visit(same, rest) and same == id and rest == left + day - other
  }

  if other < day { visit_spans(fleet, side, day, other + 1) }
  if other > day { visit_spans(fleet, side, day, other - 1) }
}

proof fn dropping_visit_keeps_whole(
  fleet: Fleet,
  side: Side,
  base: Side,
  day: Size,
  start: Int,
  end: Int,
) {
  require fleet.is_sound(), base.is_whole(fleet), day < base.tasks.size, start >= 0
  require base.tasks[day] is :visit(id, left)
    and start == day + left + 1 - length_of(fleet, id)
    and end == min(day + left + 1, fleet.days.size)
  require side.train == base.train, side.tasks.size == base.tasks.size
  require every other, task in side.tasks {
    if start <= other < end { task is :spare } else { task == base.tasks[other] }
  }

  claim side.is_whole(fleet) and start <= day

  visit_is_not_too_long(fleet, base, day + 1)
  visit_spans(fleet, base, day, start)
  visit_spans(fleet, base, day, end - 1)
}

// `after` is `before` with the trade's first `days`.
spec fn Trade.is_applied(self, before: Board, after: Board, days: Size) -> Bool {
  after.days == before.days
    and after.tasks.size == before.tasks.size
    and (every train, row in after.tasks {
      every day, task in row {
        if day < days and train == @own.train {
          @own.tasks.get(day) == task
        } else if day < days and train == @partner.train {
          @partner.tasks.get(day) == task
        } else {
          task == before.tasks[train][day]
        }
      }
    })
    and every day, free in after.free_bays {
      partner = if @own.train == @partner.train { 0 } else { @partner.bays_added(before, day) }
      free
        == before.free_bays[day]
          - if day < days { @own.bays_added(before, day) + partner } else { 0 }
    }
}

// The same for the nights, with the trade's first `days` of tasks and its first `nights` of checks.
spec fn Trade.has_applied_nights(
  self,
  before: Board,
  after: Board,
  days: Size,
  nights: Size,
) -> Bool {
  is_alone = @own.train == @partner.train
  after.free_nights.size == before.free_nights.size
    and after.checks.size == before.checks.size
    and (every train, row in after.checks {
      every day, check in row { day < nights or check == before.checks[train][day] }
    })
    and every day, free in after.free_nights {
      stays = @own.stays_added(before, day)
        + if is_alone { 0 } else { @partner.stays_added(before, day) }
      checks = @own.checks_added(before, day)
        + if is_alone { 0 } else { @partner.checks_added(before, day) }
      free
        == before.free_nights[day]
          - (if day < days { stays } else { 0 })
          - if day < nights { checks } else { 0 }
    }
}
