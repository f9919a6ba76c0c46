// Improves a draft by simulated annealing. It tries one trade after another, keeps those that help,
// and keeps fewer and fewer of those that don't. The same input always gives the same plan.
import random { Rng }
import ./board { Board }
import ./diary { Diary }
import ./draft { first_draft }
import ./fleet { Day, Fleet, InspectionId, Task, check_in }
import ./keeper { Keeper, Remit }
import ./nights { Scheduler }
import ./proposals
import ./score { Breaches, Score, Tally }
import ./trade { Trade }
import ./year/outlook { Outlook }

// Temperatures and costs are amounts of waste, in units of the longest duty that can be run.
data Phase { hottest: F64, coldest: F64, uncovered_cost: F64, is_strict: Bool }

// No one setting suits every fleet, so these run side by side. A roomy fleet does best when it's
// kept cool, and a full workshop needs heat to move its whole queue.
table Strategy | hottest: F64 | uncovered_cost: F64 {
  cool         | 1.2          | 4.0
  loose        | 2.0          | 2.0
  warm         | 3.0          | 4.0
  hot          | 8.0          | 10.0
}

const settled_temperature = 0.25
const last_temperature = 0.02

// An overdue day and a missed pin cost as much as so many uncovered duties.
const duties_per_overdue_day = 3.0
const duties_per_missed_pin = 3.0

// The keeper is tried at any effort: so many times a train at first, and then along with this share
// of the other tries.
const first_keeper_tries = 200
const keeper_share = 0.1

// An idle fleet's visits are all as late as can be, so a whole queue may have to slide forward.
const slide_share = 0.1

// A fleet with no duties is much easier to plan, so it gets one try for this many.
const tries_per_idle_try = 10

// `tallies` has each train's on `board`, and `total` is the score that they come to.
type State { board: Board, tallies: List<Tally>, total: Score }

// The `first` pass improves the draft. If that leaves a train overdue, the `idle` pass finds the
// visits that the dates need with no duties, and the search begins `again` from those.
// - A pass that `holds_dates` never adds an overdue day, even on the way to something better.
// - One that `mends_dates` has the keeper work on overdue trains, as well as on missed pins.
// - One that `slides_visits` spends some of its tries on moving a queue forward.
table Pass | holds_dates: Bool | mends_dates: Bool | slides_visits: Bool {
  first    | false             | false             | false
  idle     | true              | true              | false
  again    | true              | false             | true
}

// What stays the same all through a pass, whatever the strategy.
data Setup { pass: Pass, scheduler: Scheduler?, remit: Remit, longest_duty: Int }

type Search { strategy: Strategy, rng: Rng, current: State, best: State }

// Returns the best board that any strategy met, which is never worse than the draft.
pub fn improve(fleet: Fleet, outlook: Outlook, drafted: Board, tries_per_train: Size) -> Board {
  claim if fleet.is_sound() and drafted.is_sound(fleet) { result.is_sound(fleet) }

  best = best_from(fleet, outlook, State(fleet, outlook, drafted), tries_per_train, :first)
  if best.total.overdue_days == 0 { return best.board }

  // Trades between two trains can't reorder a whole queue, so a fresh start may meet more dates,
  // or as many with more pins.
  dates = idle_plan(fleet, outlook, tries_per_train / tries_per_idle_try)
  safer = State(fleet, outlook, first_draft(fleet, outlook, Diary.of(dates)))
  with_every_pin = Breaches { overdue_days: safer.total.overdue_days, missed_pins: 0 }
  if with_every_pin >= best.total.breaches() { return best.board }

  again = best_from(fleet, outlook, safer, tries_per_train, :again)
  if again.total < best.total { again.board } else { best.board }
}

// The visits and checks that the fleet would need if it ran no duties. A train that's short of km
// can always wait, so these are all that it takes to avoid a stand-down.
fn idle_plan(fleet: Fleet, outlook: Outlook, tries_per_train: Size) -> Board {
  idle = Fleet { ..fleet, duties: [], days: fleet.days.map(day => Day { ..day, duties: [] }) }
  limits = outlook.for_limits(idle)
  start = State(idle, limits, first_draft(idle, limits))
  if start.total.overdue_days == 0 { return start.board }
  best_from(idle, limits, start, tries_per_train, :idle).board
}

fn best_from(
  fleet: Fleet,
  outlook: Outlook,
  start: State,
  tries_per_train: Size,
  pass: Pass,
) -> State {
  claim if fleet.is_sound() and start.board.is_sound(fleet) { result.board.is_sound(fleet) }

  setup = Setup(fleet, outlook, pass)
  var searches = Strategy.all.map(strategy => {
    Search { strategy, rng: random.new(Int(strategy)), current: start, best: start }
  })

  searches.parallel_each((_, edit search) => {
    search.run(fleet, outlook, setup, tries_per_train * fleet.trains.size)
  })

  winner = searches.min_by(search => search.best.total) else panic("there's a strategy")
  winner.best
}

spec fn Search.is_sound(self, fleet: Fleet) -> Bool {
  fleet.is_sound() and @current.board.is_sound(fleet) and @best.board.is_sound(fleet)
}

// Explores with most of the tries, and then polishes the best that it found.
fn Search.run(edit self, fleet: Fleet, outlook: Outlook, setup: Setup, tries: Size) {
  claim if (old self).is_sound(fleet) { @is_sound(fleet) }

  explore = Phase {
    hottest: @strategy.hottest,
    coldest: settled_temperature,
    uncovered_cost: @strategy.uncovered_cost,
    is_strict: false,
  }

  polish = Phase {
    ..explore,
    hottest: settled_temperature,
    coldest: last_temperature,
    is_strict: true,
  }

  @begin_keeping(fleet, outlook, setup)
  @anneal(fleet, outlook, setup, explore, tries - tries / 4)
  @current = @best
  @anneal(fleet, outlook, setup, polish, tries / 4)
  while @best.drop_needless(fleet, outlook) {}
}

fn Search.begin_keeping(edit self, fleet: Fleet, outlook: Outlook, setup: Setup) {
  claim if (old self).is_sound(fleet) { @is_sound(fleet) }

  if not setup.remit.needs_keeper(@current.total) { return }
  for _ in 0..first_keeper_tries * fleet.trains.size { @try_keeper(fleet, outlook, setup) }
}

fn Search.try_keeper(edit self, fleet: Fleet, outlook: Outlook, setup: Setup) {
  claim if (old self).is_sound(fleet) { @is_sound(fleet) }

  var trade = Trade()
  keeper = Keeper {
    fleet,
    outlook,
    scheduler: setup.scheduler,
    remit: setup.remit,
    board: @current.board,
  }

  if not keeper.propose(@current.tallies, edit @rng, edit trade) { return }
  _ = @current.try_trade(fleet, outlook, trade, change => change <= Score {})
  if @current.total < @best.total { @best = @current }
}

fn Search.anneal(
  edit self,
  fleet: Fleet,
  outlook: Outlook,
  setup: Setup,
  phase: Phase,
  tries: Size,
) {
  claim if (old self).is_sound(fleet) { @is_sound(fleet) }

  needs_keeper = setup.remit.needs_keeper(@current.total)
  var trade = Trade(), temperature = phase.hottest
  cooling = (phase.coldest / phase.hottest).pow(1.0 / F64(tries))
  for _ in 0..tries {
    temperature *= cooling
    if needs_keeper and @rng.chance(keeper_share) { @try_keeper(fleet, outlook, setup) }
    if not setup.propose(fleet, @current.board, edit @rng, edit trade) { continue }
    _ = @current.try_trade(fleet, outlook, trade, change => {
      setup.accepts(change, phase, temperature, edit @rng)
    })

    if @current.total < @best.total { @best = @current }
  }
}

fn Setup.new(fleet: Fleet, outlook: Outlook, pass: Pass) -> Setup {
  Setup {
    pass,
    scheduler: Scheduler.of(fleet, outlook),
    remit: Remit(fleet, outlook, pass.mends_dates),
    longest_duty: fleet.possible_duties().map(duty => Int(duty.km)).max() else 1,
  }
}

// Writes a proposal into `trade`, or returns false if the idea came to nothing.
fn Setup.propose(self, fleet: Fleet, board: Board, edit rng: Rng, edit trade: Trade) -> Bool {
  claim if result and fleet.is_sound() and board.is_sound(fleet) { trade.is_sound(fleet, board) }

  if @pass.slides_visits and rng.chance(slide_share) {
    proposals.slide_visit(fleet, @scheduler, board, edit rng, edit trade)
  } else {
    proposals.propose(fleet, @scheduler, board, edit rng, edit trade)
  }
}

// A change for the worse has less chance the more it costs, and the colder the search is.
fn Setup.accepts(self, change: Score, phase: Phase, temperature: F64, edit rng: Rng) -> Bool {
  if @pass.holds_dates and change.overdue_days > 0 { return false }
  cost = phase.cost_of(change, @longest_duty)
  cost <= 0.0 or rng.chance((-cost / temperature).exp())
}

// A strict phase ranks changes just as scores are ranked. In another, saved mileage may make up for
// lost cover, which gets rid of needless visits. Nothing ever makes up for overdue days or missed
// pins.
fn Phase.cost_of(self, change: Score, unit_km: Int) -> F64 {
  cover = F64(change.uncovered) * @uncovered_cost
  waste = F64(change.waste) / F64(unit_km)
  if not @is_strict and change.breaches() == Breaches {} { return cover + waste }

  if change <= Score {} { return 0.0 }
  overdue = F64(change.overdue_days) * duties_per_overdue_day * @uncovered_cost
  missed = F64(change.missed_pins) * duties_per_missed_pin * @uncovered_cost
  overdue + max(missed, 0.0) + max(cover, 0.0) + max(waste, 0.0)
}

fn State.new(fleet: Fleet, outlook: Outlook, take board: Board) -> State {
  tallies = List.filled_by(board.tasks.size, train => {
    outlook.tally_of(fleet, train, board.tasks[train], board.checks[train])
      else panic("a draft's visits can be made")
  })

  State { board, total: score.total_of(fleet, tallies), tallies }
}

// An inspection at its very limit wastes no mileage, so the score doesn't mind it even if one that
// includes it comes next. This drops each check or included visit that the plan is no worse
// without, and returns whether there were any.
fn State.drop_needless(edit self, fleet: Fleet, outlook: Outlook) -> Bool {
  claim if fleet.is_sound() and (old @board).is_sound(fleet) { @board.is_sound(fleet) }

  var trade = Trade(), has_dropped = false
  for train in 0..fleet.trains.size {
    invariant if fleet.is_sound() and (old @board).is_sound(fleet) { @board.is_sound(fleet) }

    for day in 0..fleet.days.size {
      if check_in(@board.checks[train], day) is not none {
        trade.begin(@board, train, train)
        trade.put_check(day, none)
        if @try_trade(fleet, outlook, trade, change => change <= Score {}) { has_dropped = true }
      }

      :visit(inspection, _) = @board.tasks[train][day] else continue
      if fleet.includers(inspection).is_empty() { continue }
      trade.begin(@board, train, train)
      if trade.clear(fleet, day)
          and @try_trade(fleet, outlook, trade, change => change <= Score {}) {
        has_dropped = true
      }
    }
  }

  has_dropped
}

// Makes the trade if it's possible, and `is_wanted` accepts its change to the total. Returns
// whether it did.
fn State.try_trade(
  edit self,
  fleet: Fleet,
  outlook: Outlook,
  trade: Trade,
  is_wanted: fn(Score) -> Bool,
) -> Bool {
  claim if (old @board).is_sound(fleet) and trade.is_sound(fleet, old @board) {
    @board.is_sound(fleet)
  }

  if not trade.fits_bays(@board) { return false }
  own = outlook.tally_of(fleet, trade.own.train, trade.own.tasks, trade.own.checks)
    else return false
  var partner = own, change = own.change_from(@tallies[trade.own.train])
  if trade.has_partner() {
    partner = outlook.tally_of(
      fleet, trade.partner.train, trade.partner.tasks, trade.partner.checks,
    ) else return false
    change = change.plus(partner.change_from(@tallies[trade.partner.train]))
  }

  if not is_wanted(change) { return false }
  trade.apply(edit @board)
  @tallies[trade.own.train] = own
  @tallies[trade.partner.train] = partner
  @total = @total.plus(change)
  true
}
