// Settles the days of a forecast's visits. One that would do harm where the queue puts it gets a
// slot of its own, and the others queue around that.
import ./capacity { Capacity }
import ./fleet { Fleet }
import ./forecast { Forecast, Visit, latest_starts }
import ./harm { Harms }
import ./rehearsal { Rehearsal }
import ./score { Score }
import ./workload { Workload }

// In a full queue, only one start in a visit's length lines up with the others. So that many are
// tried for a slot, and this many more.
const extra_slots_tried = 20

// A visit that has to move anyway goes this much further to save a day that's tight for the chores.
const days_per_tight_day = 2

pub data Timetable { forecast: Forecast, starts: List<Size> }

// A visit that's due by km can be made before it's due, or its train can be rested until later.
type Leaning = early | late

data Option { start: Size, harm: Score }

// The visit `at` this place in the forecast would be better on any of its `options`, best first.
data Wish { at: Size, options: List<Option> }

// `capacity` has no margin, and none of the forecast's visits.
data Planner { fleet: read Fleet, workload: read Workload, harms: Harms, capacity: Capacity }

pub fn Timetable.new(fleet: Fleet, workload: Workload, take forecast: Forecast) -> Timetable {
  planner = Planner {
    fleet,
    workload,
    harms: Harms(fleet, workload, forecast.dated_visits()),
    capacity: forecast.bare_capacity(fleet, workload),
  }

  plain = planner.queued(forecast)
  early = planner.with_slots(plain, :early)
  could_rest = early.forecast.visits.any(visit => {
    visit.is_due_by_km() and visit.slot is some(day) and day < min(visit.due, fleet.days.size)
  })

  if not could_rest { return early }

  // Going in early wastes mileage, so it's only done if resting would cost more than that.
  late = planner.with_slots(plain, :late)
  is_as_good = planner.harm_of(late) <= planner.harm_of(early)
    and planner.rehearse(late).meets(planner.rehearse(early))
  if is_as_good { late } else { early }
}

fn Planner.queued(self, take forecast: Forecast) -> Timetable {
  starts = forecast.around_pins(@fleet, rehearsal.latest_timetable(@fleet, @workload, forecast))
  Timetable { forecast, starts }
}

fn Planner.rehearse(self, timetable: Timetable) -> Rehearsal {
  Rehearsal.of(@fleet, @workload, timetable.forecast, timetable.starts)
}

fn Planner.harm_of(self, timetable: Timetable) -> Score {
  var total = Score {}
  for at, visit in timetable.forecast.visits {
    start = timetable.starts[at]
    total.overdue_days += visit.days_overdue(start)
    total = total.plus(@harms.of(visit, start))
  }

  total
}

// Slots move the other visits, which may then wish for their own. Each turn adds a wish.
fn Planner.with_slots(self, plain: Timetable, leaning: Leaning) -> Timetable {
  var best = copy plain, latest = copy plain, wishes = List<Wish>()
  loop {
    known = wishes.size
    for at, visit in plain.forecast.visits {
      if wishes.any(wish => wish.at == at) { continue }
      options = @options_for(visit, latest.starts[at], leaning)
      if not options.is_empty() { wishes.push(Wish { at, options }) }
    }

    if wishes.size == known { return best }

    // Those with the least choice go first.
    wishes.sort_by(wish => wish.options.count(option => option.harm == wish.options[0].harm))
    visits = @grant(plain.forecast.visits, wishes)
    latest = @queued(plain.forecast.with_visits(@fleet, @workload, visits))
    if @harm_of(latest) <= @harm_of(best) { best = latest }
  }
}

// The starts that would do less harm than `queued`. A visit that's already late is left to queue.
fn Planner.options_for(self, visit: Visit, queued: Size, leaning: Leaning) -> List<Option> {
  now = @harms.of(visit, queued)
  if now == Score {} or visit.days_overdue(queued) > 0 { return [] }
  in_all = @harms.with_repeat(visit, queued)
  var options = List<Option>()
  for start in visit.earliest..=visit.due_by_date(@fleet) {
    harm = @harms.of(visit, start)

    // Resting a train may lose more duties than it saves, which only a rehearsal can tell.
    is_gamble = start > visit.due and leaning is :early and harm.overdue_days == now.overdue_days
    if harm < now and in_all[start] < in_all[queued] and not is_gamble {
      options.push(Option { start, harm })
    }
  }

  options.sorted_by(option => {
    is_late = option.start > visit.due
    (
      option.harm.overdue_days,
      is_late and leaning is :early,
      option.harm.uncovered,
      not is_late,
      (option.start - visit.due).abs()
        + days_per_tight_day * @harms.tight_days(visit, option.start),
    )
  })
}

// Gives each wish the slot that does least harm, counting what that does to the visits with none.
// No slot may make a train wait any longer past its date.
fn Planner.grant(self, unslotted: [Visit], wishes: [Wish]) -> List<Visit> {
  var visits = copy unslotted, taken = copy @capacity, loss = @loss_of(visits)
  for Wish { at, options } in wishes {
    visit = unslotted[at]
    open = options.filter(option => {
      option.start == @fleet.year_days() or taken.has_bay(option.start, visit.length, :start)
    })

    var best: (Score, Size, Score)? = none
    for Option { start, harm } in open.first_items(visit.length + extra_slots_tried) {
      if best is some((least, _, _)) and least <= harm { break }
      visits[at].slot = start
      after = @loss_of(visits)
      if after.overdue_days > loss.overdue_days { continue }
      total = harm.plus(Score { uncovered: max(after.uncovered - loss.uncovered, 0) })
      if best is not some((least, _, _)) or total < least { best = (total, start, after) }
    }

    visits[at].slot = best.map(((_, start, _)) => start)
    if best is some((_, start, after)) {
      if start < @fleet.year_days() { taken.book(visit.train, start, visit.length, :start) }
      loss = after
    }
  }

  visits
}

// The days that trains would wait past their dates, and those of the visits that find no stand-in.
fn Planner.loss_of(self, visits: [Visit]) -> Score {
  year_days = @fleet.year_days()
  var loss = Score {}
  for at, start in latest_starts(visits, @capacity, year_days, needs_stand_in: true) {
    if start is none { loss.uncovered += max(visits[at].length, 1) }
  }

  if loss.uncovered == 0 { return loss }

  // A train that's short of km can wait.
  by_date = visits.map(visit => Visit { ..visit, due: visit.due_by_date(@fleet) })
  starts = latest_starts(by_date, @capacity, year_days, needs_stand_in: false)
  var left = copy @capacity
  for at, visit in by_date {
    if starts[at] is some(start) and start < year_days {
      left.book(visit.train, start, visit.length, :start)
    }
  }

  for at, visit in by_date {
    if starts[at] is not none { continue }
    var start = visit.due
    while start < year_days and not left.has_bay(start, visit.length, :end) { start += 1 }
    if start < year_days { left.book(visit.train, start, visit.length, :end) }
    loss.overdue_days += start - visit.due
  }

  loss
}
