// Draws up timetables for a forecast, by letting its visits queue for the bays and the stand-ins.
import ../fleet { Fleet }
import ./forecast { Forecast }
import ./latest { book_slots }
import ./rehearsal { Rehearsal }
import ./timetable { Timetable }
import ./workload { Workload }

// How much sooner than its share of the duties says a train may be taken to run out of km.
const days_of_hurry = 28

// Puts the visits off for as long as steering keeps that from costing a limit or a duty.
pub fn latest_timetable(fleet: Fleet, workload: Workload, forecast: Forecast) -> Timetable {
  end = fleet.days.size
  var chosen = just_in_time(fleet, forecast)
  is_none_early = chosen.entries.all(entry => entry.start >= min(entry.visit.due, end))

  // If there's a way to do the year's work with no loss, no other will do.
  var standard = Rehearsal.without_visits(fleet, workload)
  if not forecast.all_fit() {
    patient = held_until(fleet, forecast, 0, hurry_from: end)
    standard = Rehearsal.of(fleet, workload, forecast, chosen)
    trial = Rehearsal.of(fleet, workload, forecast, patient)
    if trial.meets(standard) { (chosen, standard) = (patient, trial) }
  } else if is_none_early or not forecast.visits.any(visit => visit.is_due_by_km()) {
    return chosen
  } else if forecast.has_frequent_chores() {
    // A plan that has to steer for chores as well can't be relied on to shorten a queue.
    lazy = when_due(fleet, forecast)
    return if Rehearsal.of(fleet, workload, forecast, lazy).meets(standard) { lazy } else { chosen }
  }

  var safe = 0, unsafe = end + 1, hold = end
  while hold > safe {
    held = held_until(fleet, forecast, hold, hurry_from: end)
    if Rehearsal.of(fleet, workload, forecast, held).meets(standard) {
      (chosen, safe) = (held, hold)
    } else {
      unsafe = hold
    }

    hold = (safe + unsafe) / 2
  }

  chosen
}

// No visit is brought forward, except to a slot.
pub fn when_due(fleet: Fleet, forecast: Forecast) -> Timetable {
  held_until(fleet, forecast, fleet.horizon(), hurry_from: fleet.horizon())
}

// Each visit is as late as it can be with none waiting. If they don't all fit, they begin at once.
fn just_in_time(fleet: Fleet, forecast: Forecast) -> Timetable {
  if forecast.all_fit() {
    return Timetable.of(forecast.visits, at => forecast.last_chances[at] else panic("they all fit"))
  }

  in_turn(fleet, forecast, at => last_chance(forecast, at, 0), at => last_bay(forecast, at, 0))
}

// No visit is brought forward to before the day `hold`, so the queue may run late, and a train
// that's short of km waits for a stand-in. The others then do more of the work and run out sooner,
// so from the day `hurry_from` they're offered their visits early.
fn held_until(fleet: Fleet, forecast: Forecast, hold: Size, hurry_from: Size) -> Timetable {
  all_fit = forecast.all_fit()
  in_turn(
    fleet,
    forecast,
    at => {
      (visit, release) = (forecast.visits[at], last_chance(forecast, at, hold))
      if not visit.is_due_by_km() or not fleet.is_in_year(visit.due) { return release }
      min(release, max(max(hurry_from, visit.earliest), release - days_of_hurry))
    },
    at => {
      visit = forecast.visits[at]
      if all_fit or visit.is_due_by_km() {
        min(visit.limits.day, fleet.horizon()) + 1
      } else {
        last_bay(forecast, at, hold)
      }
    },
  )
}

// These two are the forecast's last days for a visit, but no sooner than `hold` unless it's due.
fn last_chance(forecast: Forecast, at: Size, hold: Size) -> Size {
  visit = forecast.visits[at]
  min(max(forecast.last_chances[at] else visit.earliest, hold), visit.due)
}

fn last_bay(forecast: Forecast, at: Size, hold: Size) -> Size {
  visit = forecast.visits[at]
  min(max(forecast.last_bays[at] else visit.earliest, hold), visit.due)
}

// Gives each visit in turn the first day that has room, from its `release`. From the day when it
// `must_go`, it does without a stand-in.
fn in_turn(
  fleet: Fleet,
  forecast: Forecast,
  release: fn(Size) -> Size,
  must_go: fn(Size) -> Int,
) -> Timetable {
  visits = forecast.visits
  var timetable = Timetable.of(visits, at => visits[at].slot else fleet.horizon())
  var capacity = copy forecast.capacity
  book_slots(visits, edit capacity)
  for at in List
      .filled_by(visits.size, at => at)
      .sorted_by(at => forecast.last_chances[at] else -1) {
    visit = visits[at]
    if visit.slot is not none { continue }
    for start in release(at)..fleet.year_days() {
      if visit.fits(capacity, start, :end, needs_stand_in: start < must_go(at)) {
        visit.book(edit capacity, start, :end)
        timetable.entries[at].start = start
        break
      }
    }
  }

  timetable
}
