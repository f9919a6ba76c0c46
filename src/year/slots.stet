// Mends the queue's timetable. A visit that would do harm where the queue puts it changes places,
// or gets a slot of its own that the others queue around.
import ../fleet { Fleet }
import ../score { Breaches, Score }
import ./capacity { Capacity }
import ./commitments { Commitments }
import ./due_visit { DueVisit }
import ./forecast { Estimate, Forecast }
import ./harm { Harms }
import ./latest { latest_starts }
import ./queue
import ./rehearsal { Rehearsal }
import ./timetable { Entry, Timetable }
import ./workload { Workload }

// In a full queue, only one start in a visit's length lines up with the others. So that many are
// tried for a slot, and this many more.
const extra_slots_tried = 20

// A visit that has to move anyway goes this much further to save a day that's tight for the chores.
const days_per_tight_day = 2

// How often the wishes are granted again in another order, if some were let down.
const most_retries = 4

// A visit that's due by km can be made before it's due, or its train can be rested until later.
type Leaning = early | late

// A start's harm, as far as that's known. Only a rehearsal can tell what resting a train loses, so
// a start that `risks_rest` ranks behind any number of `uncovered` duties.
data Rank { breaches: Breaches, risks_rest: Bool = false, uncovered: Int = 0 }

Rank is Ordered

fn Rank.of(harm: Score) -> Rank {
  Rank { breaches: harm.breaches(), uncovered: harm.uncovered }
}

data Option { start: Size, rank: Rank }

// `loss` is that of all the visits, if this one has the slot.
data Offer { start: Size, cost: Rank, loss: Score }

// The visit `at` this place in the forecast would be better on any of its `options`, best first.
data Wish { at: Size, options: List<Option>, times_let_down: Int = 0 }

// `capacity` has no margin, and none of the forecast's visits.
data Mender {
  fleet: read Fleet,
  workload: read Workload,
  commitments: [Commitments],
  harms: Harms,
  capacity: Capacity,
}

// The timetable that does least harm to the limits, the pins and the cover.
pub fn for_duties(
  fleet: Fleet,
  workload: Workload,
  commitments: [Commitments],
  take forecast: Forecast,
) -> Estimate {
  Mender(fleet, workload, commitments, forecast).least_harmful(forecast)
}

// The last days that the limits allow, for a fleet with an `idle` workload. Pins still decide the
// order of the visits, so that these days don't rule out a timetable that keeps them.
pub fn for_limits(
  fleet: Fleet,
  idle: Workload,
  commitments: [Commitments],
  take forecast: Forecast,
) -> Estimate {
  mender = Mender(fleet, idle, commitments, forecast)
  ordered = mender.least_harmful(forecast)
  timetable = mender.latest_in_order(ordered)
  Estimate { forecast: take ordered.forecast, timetable }
}

fn Mender.new(
  fleet: Fleet,
  workload: Workload,
  commitments: [Commitments],
  forecast: Forecast,
) -> Mender {
  from fleet, workload, commitments

  Mender {
    fleet,
    workload,
    commitments,
    harms: Harms(fleet, workload, commitments, forecast.dated_visits()),
    capacity: forecast.bare_capacity(fleet, workload),
  }
}

fn Mender.least_harmful(self, take forecast: Forecast) -> Estimate {
  plain = @queued(forecast)
  early = @with_slots(plain, :early)
  could_rest = early.forecast.visits.any(visit => {
    visit.is_due_by_km() and visit.slot is some(day) and day < min(visit.due, @fleet.days.size)
  })

  if not could_rest { return early }

  // Going in early wastes mileage, so it's only done if resting would cost more than that.
  late = @with_slots(plain, :late)
  if @score_of(late) <= @score_of(early) { late } else { early }
}

// Each visit's last day that leaves the later ones their bays and the chores their time, whether or
// not it's on a pin. A timetable that has no slots is left as the queue made it.
fn Mender.latest_in_order(self, estimate: Estimate) -> Timetable {
  var timetable = copy estimate.timetable
  if estimate.forecast.visits.all(visit => visit.slot is none) { return timetable }
  var capacity = copy estimate.forecast.capacity
  for at in reverse estimate.timetable.order() {
    entry = estimate.timetable.entries[at]
    start = @last_start(entry, capacity)
    entry.visit.book(edit capacity, start, :start)
    timetable.entries[at].start = start
  }

  timetable
}

fn Mender.last_start(self, entry: Entry, capacity: Capacity) -> Size {
  Entry { visit, start: planned } = entry
  for start in reverse planned..=visit.due {
    if @harms.of(visit, start).overdue_days <= @harms.of(visit, planned).overdue_days
        and @harms.tight_days(visit, start) <= @harms.tight_days(visit, planned)
        and capacity.has_bay(start, visit.length, :start) {
      return start
    }
  }

  planned
}

fn Mender.queued(self, take forecast: Forecast) -> Estimate {
  var timetable = queue.latest_timetable(@fleet, @workload, forecast)
  @swap_off_pins(edit timetable.entries)
  Estimate { forecast, timetable }
}

// A visit that would fall on one of its train's pins changes places with another that's as long, so
// the bays are taken just as they were. The nearest is chosen, and of the same class if possible.
fn Mender.swap_off_pins(self, edit entries: [Entry]) {
  for at in 0..entries.size {
    Entry { visit, start } = entries[at]
    if @commitments[visit.train].under(visit, start) == 0 { continue }
    others = List.filled_by(entries.size, other => other).filter(other => {
      entries[other].visit.length == visit.length
        and @can_move(entries[at], entries[other].start)
        and @can_move(entries[other], start)
    })

    nearest = others.min_by(
      other => (
        @fleet.trains[entries[other].visit.train].class != @fleet.trains[visit.train].class,
        (entries[other].start - start).abs(),
      )
    ) else continue

    (entries[at].start, entries[nearest].start) = (entries[nearest].start, start)
  }
}

// It mustn't leave a slot, become late, be later than it was, or fall on a pin.
fn Mender.can_move(self, entry: Entry, to: Size) -> Bool {
  visit = entry.visit
  visit.slot is none
    and visit.earliest <= to <= max(visit.due, entry.start)
    and @commitments[visit.train].under(visit, to) == 0
}

fn Mender.score_of(self, estimate: Estimate) -> Score {
  Estimate { forecast, timetable } = estimate
  Rehearsal { overdue_days, uncovered, .. } = Rehearsal.of(@fleet, @workload, forecast, timetable)
  var total = Score { overdue_days, uncovered }
  for Entry { visit, start } in timetable.entries { total = total.plus(@harms.of(visit, start)) }
  total
}

// Slots move the other visits, which may then wish for their own. One slot may also take the days
// that another needed, so a wish that's let down comes sooner in the next round. Otherwise the
// latest come first, as in a queue.
fn Mender.with_slots(self, plain: Estimate, leaning: Leaning) -> Estimate {
  var wishes = List<Wish>()
  if not @add_wishes(edit wishes, plain.timetable, leaning) { return plain }
  var best = (@score_of(plain), copy plain), retries = 0
  loop {
    wishes.sort_by(wish => (-wish.times_let_down, -wish.options[0].start))
    (visits, is_content) = @grant(plain.forecast.visits, edit wishes)
    latest = @queued(plain.forecast.with_visits(@fleet, @workload, visits))
    score = @score_of(latest)
    has_new_wishes = @add_wishes(edit wishes, latest.timetable, leaning)
    if score < best.0 { best = (score, latest) }
    if has_new_wishes { continue }
    if is_content or retries == most_retries { return best.1 }
    retries += 1
  }
}

// Returns whether there were any new ones.
fn Mender.add_wishes(
  self,
  edit wishes: List<Wish>,
  timetable: Timetable,
  leaning: Leaning,
) -> Bool {
  known = Set.of(wishes.map(wish => wish.at))
  for at, entry in timetable.entries {
    if known.has(at) { continue }
    options = @options_for(entry.visit, entry.start, leaning)
    if not options.is_empty() { wishes.push(Wish { at, options }) }
  }

  wishes.size > known.size
}

// The starts that would do less harm than `queued`. A visit that's already late is left to queue.
fn Mender.options_for(self, visit: DueVisit, queued: Size, leaning: Leaning) -> List<Option> {
  now = @harms.of(visit, queued)
  if now == Score {} or visit.days_overdue(queued) > 0 { return [] }
  in_all = @harms.with_repeat(visit, queued)
  var options = List<Option>()
  for start in visit.earliest..=visit.due_by_date(@fleet) {
    harm = @harms.of(visit, start)
    rank = if start > visit.due and leaning is :early {
      Rank { breaches: harm.breaches(), risks_rest: true }
    } else {
      Rank.of(harm)
    }

    if rank < Rank.of(now) and in_all[start] < in_all[queued] {
      options.push(Option { start, rank })
    }
  }

  options.sorted_by(option => {
    tight_days = @harms.tight_days(visit, option.start)
    days_off = (option.start - visit.due).abs() + days_per_tight_day * tight_days
    (option.rank, option.start <= visit.due, days_off)
  })
}

// Gives each wish the slot that does least harm, counting the stand-ins that it leaves any visit
// without. No slot may make a train wait longer past its date. Also returns whether every wish had
// the best of its options.
fn Mender.grant(self, unslotted: [DueVisit], edit wishes: [Wish]) -> (List<DueVisit>, Bool) {
  var visits = copy unslotted, taken = copy @capacity, loss = @loss_of(visits), is_content = true
  for edit wish in wishes {
    visit = unslotted[wish.at]
    open = wish.options.filter(option => {
      not @fleet.is_in_year(option.start) or taken.has_bay(option.start, visit.length, :start)
    })

    var best: Offer? = none
    for Option { start, rank } in open.first_items(visit.length + extra_slots_tried) {
      if best is some(offer) and offer.cost <= rank { break }
      visits[wish.at].slot = start
      after = @loss_of(visits)
      if after.overdue_days > loss.overdue_days { continue }
      var cost = rank
      cost.uncovered += max(after.uncovered - loss.uncovered, 0)
      if @fleet.is_in_year(start) and not visit.fits(taken, start, :start, needs_stand_in: true) {
        cost.uncovered += visit.length
      }

      if best is not some(offer) or cost < offer.cost { best = Offer { start, cost, loss: after } }
    }

    visits[wish.at].slot = best?.start
    if best is some(offer) {
      visit.book(edit taken, offer.start, :start)
      loss = offer.loss
    }

    if best?.cost != wish.options[0].rank {
      wish.times_let_down += 1
      is_content = false
    }
  }

  (visits, is_content)
}

// The days that trains would wait past their dates, and those of the visits that find no stand-in.
fn Mender.loss_of(self, visits: [DueVisit]) -> Score {
  var loss = Score {}
  for at, start in latest_starts(@fleet, visits, @capacity, needs_stand_in: true) {
    if start is none { loss.uncovered += max(visits[at].length, 1) }
  }

  if loss.uncovered == 0 { return loss }

  // A train that's short of km can wait.
  by_date = visits.map(visit => DueVisit { ..visit, due: visit.due_by_date(@fleet) })
  starts = latest_starts(@fleet, by_date, @capacity, needs_stand_in: false)
  var left = copy @capacity
  for at, visit in by_date {
    if starts[at] is some(start) { visit.book(edit left, start, :start) }
  }

  for at, visit in by_date {
    if starts[at] is not none { continue }
    var start = visit.due
    while @fleet.is_in_year(start) and not left.has_bay(start, visit.length, :end) { start += 1 }
    visit.book(edit left, start, :end)
    loss.overdue_days += start - visit.due
  }

  loss
}
