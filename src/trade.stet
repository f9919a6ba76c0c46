// A proposed change to two trains' tasks and checks. Each edit keeps visits whole.
import ./board { Board, bays_used, night_bays }
import ./fleet { DutyId, Fleet, InspectionId, Task }
import ./network { Station }
import ./nights { Scheduler }
import ./promises { length_of, may_follow }
import ./tracker { can_begin, eve_of, has_whole_visits }

part proofs/trade

pub data Side { train: Size = 0, tasks: List<Task> = [], checks: List<InspectionId?> = [] }

// Edits that concern one train are made to `own`.
pub type Trade { pub readonly own: Side, pub readonly partner: Side }

pub fn Trade.new() -> Trade { Trade { own: Side {}, partner: Side {} } }

// The trade's visits are whole, and a train that's its own partner is only changed once.
pub spec fn Trade.is_sound(self, fleet: Fleet, board: Board) -> Bool {
  @is_whole(fleet)
    and (@own.train != @partner.train
      or (board.tasks.get(@partner.train) is some(row)
        and row == @partner.tasks
        and board.checks.get(@partner.train) is some(nights)
        and nights == @partner.checks))
    and @own.checks.size == board.free_nights.size
    and @partner.checks.size == board.free_nights.size
}

spec fn Trade.is_whole(self, fleet: Fleet) -> Bool {
  fleet.is_sound() and @own.is_whole(fleet) and @partner.is_whole(fleet)
}

spec fn Side.is_whole(self, fleet: Fleet) -> Bool {
  @train < fleet.trains.size
    and @tasks.size == fleet.days.size
    and has_whole_visits(fleet, @train, @tasks)
}

// What each edit promises.
pub spec fn Trade.is_edit_of(self, before: Trade, fleet: Fleet) -> Bool {
  @own.train == before.own.train
    and @partner.train == before.partner.train
    and (@own.train != @partner.train or @partner == before.partner)
    and @own.checks.size == before.own.checks.size
    and @partner.checks.size == before.partner.checks.size
    and if before.is_whole(fleet) { @is_whole(fleet) } else { true }
}

// Starts again from what two trains have on the board, without allocating.
pub fn Trade.begin(edit self, board: Board, own: Size, partner: Size) {
  @own.load(board, own)
  @partner.load(board, partner)
}

fn Side.load(edit self, board: Board, train: Size) {
  @train = train
  @tasks.clear()
  @tasks.extend(board.tasks[train])
  @checks.clear()
  @checks.extend(board.checks[train])
}

// A train may be its own partner, and then only `own` counts.
pub fn Trade.has_partner(self) -> Bool { @own.train != @partner.train }

// Lets the edits that concern one train be made to the other.
pub fn Trade.change_sides(edit self) {
  if @has_partner() { swap(edit @own, edit @partner) }
}

// Swaps the tasks of the days `start..end`, and of more on either side so as not to split a visit.
// If `is_seamless`, it goes on to mornings when the trains can swap with no more empty running.
pub fn Trade.swap_days(edit self, fleet: Fleet, start: Size, end: Size, is_seamless: Bool) {
  claim @is_edit_of(old self, fleet)

  if not @has_partner() { return }
  var from = start, to = end
  while from > 0 and not @can_swap_on(fleet, from, is_seamless) { from -= 1 }
  while to < fleet.days.size and not @can_swap_on(fleet, to, is_seamless) { to += 1 }

  // A visit that began before the month can't change hands.
  while from < to and not @can_swap_on(fleet, from, false) { from += 1 }
  spec before = self
  for day in from..to {
    invariant @own.is_spliced(before.own, before.partner, from, day)
      and @partner.is_spliced(before.partner, before.own, from, day)

    swap(edit @own.tasks[day], edit @partner.tasks[day])
  }

  prove if before.is_whole(fleet) and from < to { @is_whole(fleet) } by {
    splice_is_whole(fleet, @own, before.own, before.partner, from, to)
    splice_is_whole(fleet, @partner, before.partner, before.own, from, to)
  }
}

fn Trade.can_swap_on(self, fleet: Fleet, day: Size, is_seamless: Bool) -> Bool {
  if @own.is_mid_visit(fleet, day) or @partner.is_mid_visit(fleet, day) { return false }
  not is_seamless
    or Seam(fleet, @own.train, @own.tasks, day)
      .fits(Seam(fleet, @partner.train, @partner.tasks, day))
}

// Whatever the train was to do on those days is dropped.
pub fn Trade.put_visit(edit self, fleet: Fleet, inspection: InspectionId, start: Size) -> Bool {
  claim @is_edit_of(old self, fleet)

  end = fleet.end_of_visit(inspection, start)
  for day in start..end {
    invariant @is_edit_of(old self, fleet)
    invariant if (old self).is_whole(fleet) {
      every past in start..day { @own.tasks[past] is :spare }
    }

    if not @clear(fleet, day) { return false }
  }

  for day in start..end { @own.tasks[day] = fleet.visit_task(inspection, day - start) }

  true
}

pub fn Trade.put_duty(edit self, fleet: Fleet, duty: DutyId, day: Size) -> Bool {
  claim @is_edit_of(old self, fleet)

  if not @clear(fleet, day) { return false }
  @own.tasks[day] = :duty(duty)
  true
}

// Drops the day's task, and the rest of it if it's a visit. Like the two above, this returns false
// for a visit that began before the month, and the trade is then of no use.
pub fn Trade.clear(edit self, fleet: Fleet, day: Size) -> Bool {
  claim @is_edit_of(old self, fleet)
  claim if result and (old self).is_whole(fleet) {
    every other, task in @own.tasks {
      task is :spare or (other != day and task == (old @own.tasks)[other])
    }
  }

  if @own.tasks[day] is :visit(inspection, days_left) {
    start = day + days_left + 1 - fleet.inspections[inspection].workshop_days
    if start < 0 { return false }
    for edit task in @own.tasks[start..fleet.end_of_visit(inspection, start)] { task = :spare }
    prove if (old self).is_whole(fleet) { @own.is_whole(fleet) and @own.tasks[day] is :spare } by {
      dropping_visit_keeps_whole(
        fleet,
        @own,
        old @own,
        day,
        start,
        min(start + length_of(fleet, inspection), fleet.days.size),
      )
    }
  } else {
    @own.tasks[day] = :spare
  }

  true
}

pub fn Trade.put_check(edit self, day: Size, check: InspectionId?) {
  claim every fleet: Fleet { @is_edit_of(old self, fleet) }

  @own.checks[day] = check
}

// Places both trains' checks afresh, in the bays that their visits and the other trains leave.
// `own` has first choice, but has to keep off any night that's `shunned`.
pub fn Trade.redo_checks(
  edit self,
  fleet: Fleet,
  scheduler: Scheduler,
  board: Board,
  shunned: Size?,
) {
  claim @is_edit_of(old self, fleet)

  var free = copy board.free_nights
  @own.release_checks(scheduler, board, edit free)
  if @has_partner() { @partner.release_checks(scheduler, board, edit free) }

  var hidden = 0
  if shunned is some(night) { hidden = replace(edit free[night], 0) }
  scheduler.fill(fleet, @own.train, @own.tasks, edit @own.checks, edit free)
  if shunned is some(night) { free[night] = hidden }
  if @has_partner() {
    scheduler.fill(fleet, @partner.train, @partner.tasks, edit @partner.checks, edit free)
  }
}

fn Side.release_checks(edit self, scheduler: Scheduler, board: Board, edit free: [Int]) {
  for day in 0..free.size {
    if @checks[day] is some(check) and not scheduler.is_booked(@train, check) {
      @checks[day] = none
    }

    free[day] -= @extra_night_bays(board, day)
  }
}

pub fn Trade.bays_left(self, board: Board, day: Size) -> Int {
  board.free_bays[day] - @own.extra_bays(board, day) - @partner.extra_bays(board, day)
}

pub fn Trade.fits_bays(self, board: Board) -> Bool {
  claim if result { @has_bays(board) }

  (every day, free in board.free_bays {
    @own.extra_bays(board, day) + @partner.extra_bays(board, day) <= free
  })
    and every day, free in board.free_nights {
      @own.extra_night_bays(board, day) + @partner.extra_night_bays(board, day) <= free
    }
}

pub spec fn Trade.can_be_made(self, fleet: Fleet, board: Board) -> Bool {
  @is_sound(fleet, board)
    and @has_bays(board)
    and can_begin(fleet, @own.train, @own.tasks)
    and can_begin(fleet, @partner.train, @partner.tasks)
}

spec fn Trade.has_bays(self, board: Board) -> Bool {
  (every day, free in board.free_bays {
    @own.bays_added(board, day) + @partner.bays_added(board, day) <= free
  })
    and every day, free in board.free_nights {
      @own.stays_added(board, day)
          + @partner.stays_added(board, day)
          + @own.checks_added(board, day)
          + @partner.checks_added(board, day)
        <= free
    }
}

spec fn Side.stays_added(self, board: Board, day: Size) -> Int {
  row = board.tasks.get(@train) else return 0
  night_bays(@tasks.get(day) else :spare, none) - night_bays(row.get(day) else :spare, none)
}

spec fn Side.checks_added(self, board: Board, day: Size) -> Int {
  row = board.checks.get(@train) else return 0
  night_bays(:spare, @checks.get(day) else none) - night_bays(:spare, row.get(day) else none)
}

spec fn Side.bays_added(self, board: Board, day: Size) -> Int {
  row = board.tasks.get(@train) else return 0
  bays_used(@tasks.get(day) else :spare) - bays_used(row.get(day) else :spare)
}

// A duty has to be given up before the other train can take it.
pub fn Trade.apply(self, edit board: Board) {
  claim every fleet: Fleet {
    if (old board).is_sound(fleet) and @can_be_made(fleet, old board) { board.is_sound(fleet) }
  }

  for day, task in @own.tasks {
    invariant @is_applied(old board, board, day)
    invariant @has_applied_nights(old board, board, day, 0)

    changes = board.tasks[@own.train][day] != task
    if changes { board.assign(@own.train, day, :spare) }
    if @has_partner() and board.tasks[@partner.train][day] != @partner.tasks[day] {
      board.assign(@partner.train, day, @partner.tasks[day])
    }

    if changes { board.assign(@own.train, day, task) }
  }

  for day, check in @own.checks {
    invariant @is_applied(old board, board, @own.tasks.size)
    invariant @has_applied_nights(old board, board, @own.tasks.size, day)

    board.set_check(@own.train, day, check)
    if @has_partner() { board.set_check(@partner.train, day, @partner.checks[day]) }
  }
}

// Where a train's tasks before some day leave it, and where those from that day on need it.
pub type Seam { left_at: Station, needed_at: Station }

pub fn Seam.new(fleet: Fleet, train: Size, tasks: [Task], day: Size) -> Seam {
  previous = tasks[..day].last_where(task => task is not :spare) else :spare
  next = tasks[day..].first_where(task => task is not :spare) else :spare
  left_at = fleet.end_of(previous) else fleet.trains[train].station
  Seam { left_at, needed_at: fleet.start_of(next) else left_at }
}

// If two seams share a station, swapping what follows them can't add to the empty running.
pub fn Seam.fits(self, other: Seam) -> Bool {
  @left_at == other.left_at
    or @left_at == other.needed_at
    or @needed_at == other.left_at
    or @needed_at == other.needed_at
}

fn Side.is_mid_visit(self, fleet: Fleet, day: Size) -> Bool {
  before = if day == 0 { fleet.trains[@train].last_task } else { @tasks[day - 1] }
  before.sequel() is not none
}

fn Side.extra_bays(self, board: Board, day: Size) -> Int {
  bays_for(@tasks[day]) - bays_for(board.tasks[@train][day])
}

fn Side.extra_night_bays(self, board: Board, day: Size) -> Int {
  night_bays(@tasks[day], @checks[day])
    - night_bays(board.tasks[@train][day], board.checks[@train][day])
}

fn bays_for(task: Task) -> Int {
  if task is :visit(_, _) { 1 } else { 0 }
}
