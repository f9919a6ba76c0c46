// Rearranges a train's work around a pin or a date that it misses. That can take several changes at
// once, of which none helps alone, so the search's other trades seldom find it. This only proposes.
import random { Rng }
import ./board { Board }
import ./fleet { Fleet, InspectionId, Pin, check_in }
import ./network { workshop }
import ./nights { Scheduler }
import ./score { Breaches, Score, Tally }
import ./tracker { Tracker }
import ./trade { Side, Trade }
import ./year/outlook { Outlook }

// What the keeper looks after: each train's `pins` in the plan's own days, the km that are saved
// for later ones, and the dates if it `mends_dates`.
pub type Remit { pins: List<List<Pin>>, has_reserves: Bool, mends_dates: Bool }

pub fn Remit.new(fleet: Fleet, outlook: Outlook, mends_dates: Bool) -> Remit {
  Remit {
    pins: fleet.pins_by_train(fleet.days.size),
    has_reserves: outlook.has_reserves(),
    mends_dates,
  }
}

// Whether the keeper is worth its tries, in a search that has come to this score.
pub fn Remit.needs_keeper(self, total: Score) -> Bool {
  @pins.any(own => not own.is_empty()) or @has_reserves or @has_dates_to_mend(total)
}

fn Remit.has_dates_to_mend(self, score: Score) -> Bool { @mends_dates and score.overdue_days > 0 }

// All that a proposal is made from.
pub data Keeper {
  fleet: read Fleet,
  outlook: read Outlook,
  scheduler: read Scheduler?,
  remit: read Remit,
  board: read Board,
}

// A visit that has been cleared away, and one of the days that it had.
data Displaced { day: Size, inspection: InspectionId }

// Takes away the train's other duties, gives it the visits that its pins then need, and puts back
// each duty that does no harm. Another train may have to give up a bay, and is then treated alike.
// `tallies` has each train's on the board. Returns false if nothing is gained.
pub fn Keeper.propose(self, tallies: [Tally], edit rng: Rng, edit trade: Trade) -> Bool {
  claim if result and @fleet.is_sound() and @board.is_sound(@fleet) {
    trade.is_sound(@fleet, @board)
  }

  train = rng.below(tallies.size)
  own = tallies[train].score
  if own.missed_pins == 0 and not @remit.has_dates_to_mend(own) { return false }

  day = rng.below(@fleet.days.size)
  other = @bay_holder(day, edit rng) else train
  var before = own, evicted = List<Displaced>()
  trade.begin(@board, other, train)
  if trade.has_partner() {
    before = before.plus(tallies[other].score)
    if trade.own.tasks[day] is :visit(inspection, _) {
      if not trade.clear(@fleet, day) { return false }
      evicted.push(Displaced { day, inspection })
    }

    trade.change_sides()
    @strip_to_pins([], edit rng, edit trade)
    trade.change_sides()
  }

  @strip_to_pins(evicted, edit rng, edit trade)
  if trade.has_partner() {
    trade.change_sides()
    @redo_checks(edit trade)
  }

  after = @breaches_after(trade) else return false
  if after >= before.breaches() { return false }
  @put_back_duties(after, edit trade)
  if trade.has_partner() {
    trade.change_sides()
    @put_back_duties(after, edit trade)
  }

  true
}

// Now and then, a train that has a bay on this day or the night after it.
fn Keeper.bay_holder(self, day: Size, edit rng: Rng) -> Size? {
  if rng.chance(0.4) { return none }
  holders = List.filled_by(@board.tasks.size, train => Size(train)).filter(train => {
    @board.tasks[train][day] is :visit(_, _) or check_in(@board.checks[train], day) is not none
  })

  rng.choice(holders)
}

// Leaves the trade's own train with its pins and its visits, and adds any that it needs.
fn Keeper.strip_to_pins(self, take displaced: List<Displaced>, edit rng: Rng, edit trade: Trade) {
  claim trade.is_edit_of(old trade, @fleet)

  // Now and then it keeps some duties, which may be shortcuts, or loses visits, or a pin.
  (days, pins) = (@fleet.days.size, @remit.pins[trade.own.train])
  from = if rng.chance(0.7) { 0 } else { rng.below(days) }
  drops_visits = rng.chance(0.3)
  skipped = if rng.chance(0.2) { rng.choice(pins) } else { none }
  for day in from..days {
    if trade.own.tasks[day] is :duty(_) or (drops_visits and rng.chance(0.5)) {
      _ = trade.clear(@fleet, day)
    }
  }

  for pin in pins {
    if pin == skipped { continue }
    if trade.own.tasks[pin.day] is :visit(inspection, _) {
      if rng.chance(0.5) or not trade.clear(@fleet, pin.day) { continue }
      displaced.push(Displaced { day: pin.day, inspection })
    }

    _ = trade.put_duty(@fleet, pin.duty, pin.day)
  }

  for Displaced { day, inspection } in displaced {
    if rng.chance(0.7) {
      _ = @fit_visit(inspection, day, days - 1, edit rng, edit trade)
    }
  }

  // This ends, since each turn uses up a spare day or moves on.
  var next: Size = 0
  loop {
    @redo_checks(edit trade)
    (day, inspection) = first_need(@fleet, trade.own, next) else return
    next = if @fit_visit(inspection, day, day, edit rng, edit trade) { day } else { day + 1 }
  }
}

// The first day from `from` on when the train is overdue, or misses a duty, for want of a visit.
fn first_need(fleet: Fleet, side: Side, from: Size) -> (Size, InspectionId)? {
  var tracker = Tracker(fleet, side.train)
  for day, task in side.tasks {
    is_idle = task is :spare or not tracker.perform(fleet, day, task)
    if is_idle and day >= from {
      var km = 0
      if task is :duty(id) {
        duty = fleet.duties[id]
        km = tracker.empty_km_to(fleet, task) + duty.km + fleet.network.distance(duty.to, workshop)
      }

      for id, inspection in fleet.inspections {
        left = tracker.left(id)
        if not inspection.is_check() and (left.day < day or left.km < km) { return (day, id) }
      }
    }

    if check_in(side.checks, day) is some(check) { _ = tracker.check(fleet, day, task, check) }
  }

  none
}

// Puts a visit on spare days that have a bay. It starts by `last`, and most often close to `near`.
fn Keeper.fit_visit(
  self,
  inspection: InspectionId,
  near: Size,
  last: Size,
  edit rng: Rng,
  edit trade: Trade,
) -> Bool {
  claim trade.is_edit_of(old trade, @fleet)

  starts = List.filled_by(last + 1, start => Size(start)).filter(start => {
    every day in start..@fleet.end_of_visit(inspection, start) {
      trade.own.tasks[day] is :spare and trade.bays_left(@board, day) > 0
    }
  })

  start = if rng.chance(0.6) {
    starts.min_by(day => (day - near).abs())
  } else {
    rng.choice(starts)
  }

  trade.put_visit(@fleet, inspection, start else return false)
}

// Gives the trade's own train each duty that it had, so long as its breaches stay within `most`.
fn Keeper.put_back_duties(self, most: Breaches, edit trade: Trade) {
  claim trade.is_edit_of(old trade, @fleet)

  for day, task in @board.tasks[trade.own.train] {
    :duty(duty) = task else continue
    if trade.own.tasks[day] is not :spare { continue }
    var trial = copy trade
    _ = trial.put_duty(@fleet, duty, day)
    @redo_checks(edit trial)
    if @breaches_after(trial) is some(breaches) and breaches <= most { trade = trial }
  }
}

fn Keeper.redo_checks(self, edit trade: Trade) {
  claim trade.is_edit_of(old trade, @fleet)

  if @scheduler is some(nights) { trade.redo_checks(@fleet, nights, @board, shunned: none) }
}

// The breaches of the trade's trains, or none if it can't be made.
fn Keeper.breaches_after(self, trade: Trade) -> Breaches? {
  if not trade.fits_bays(@board) { return none }
  var total = try @score_of(trade.own)
  if trade.has_partner() { total = total.plus(try @score_of(trade.partner)) }
  total.breaches()
}

fn Keeper.score_of(self, side: Side) -> Score? {
  @outlook.tally_of(@fleet, side.train, side.tasks, side.checks)?.score
}
