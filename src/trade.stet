// A proposed change to two trains' tasks. Each edit keeps visits whole.
import ./board { Board }
import ./fleet { DutyId, Fleet, InspectionId, Task }
import ./network { Station }

pub data Side { train: Size = 0, tasks: List<Task> = [] }

// Edits that concern one train are made to `own`.
pub type Trade { pub readonly own: Side, pub readonly partner: Side }

pub fn Trade.new() -> Trade { Trade { own: Side {}, partner: Side {} } }

// Starts again from what two trains have on the board, without allocating.
pub fn Trade.begin(edit self, board: Board, own: Size, partner: Size) {
  @own.load(board, own)
  @partner.load(board, partner)
}

fn Side.load(edit self, board: Board, train: Size) {
  @train = train
  @tasks.clear()
  @tasks.extend(board.tasks[train])
}

// A train may be its own partner, and then only `own` counts.
pub fn Trade.has_partner(self) -> Bool { @own.train != @partner.train }

// Swaps the tasks of the days `start..end`, and of more on either side so as not to split a visit.
// If `is_seamless`, it goes on to mornings when the trains can swap with no more empty running.
pub fn Trade.swap_days(edit self, fleet: Fleet, start: Size, end: Size, is_seamless: Bool) {
  if not @has_partner() { return }
  var from = start, to = end
  while from > 0 and not @can_swap_on(fleet, from, is_seamless) { from -= 1 }
  while to < fleet.days.size and not @can_swap_on(fleet, to, is_seamless) { to += 1 }

  // A visit that began before the month can't change hands.
  while from < to and not @can_swap_on(fleet, from, false) { from += 1 }
  for day in from..to { swap(edit @own.tasks[day], edit @partner.tasks[day]) }
}

fn Trade.can_swap_on(self, fleet: Fleet, day: Size, is_seamless: Bool) -> Bool {
  if @own.is_mid_visit(fleet, day) or @partner.is_mid_visit(fleet, day) { return false }
  not is_seamless
    or Seam(fleet, @own.train, @own.tasks, day)
      .fits(Seam(fleet, @partner.train, @partner.tasks, day))
}

// Whatever the train was to do on those days is dropped.
pub fn Trade.put_visit(edit self, fleet: Fleet, inspection: InspectionId, start: Size) -> Bool {
  end = fleet.end_of_visit(inspection, start)
  for day in start..end {
    if not @clear(fleet, day) { return false }
  }

  for day in start..end { @own.tasks[day] = fleet.visit_task(inspection, day - start) }
  true
}

pub fn Trade.put_duty(edit self, fleet: Fleet, duty: DutyId, day: Size) -> Bool {
  if not @clear(fleet, day) { return false }
  @own.tasks[day] = :duty(duty)
  true
}

// Drops the day's task, and the rest of it if it's a visit. Like the two above, this returns false
// for a visit that began before the month, and the trade is then of no use.
pub fn Trade.clear(edit self, fleet: Fleet, day: Size) -> Bool {
  if @own.tasks[day] is :visit(inspection, days_left) {
    start = day + days_left + 1 - fleet.inspections[inspection].workshop_days
    if start < 0 { return false }
    for edit task in @own.tasks[start..fleet.end_of_visit(inspection, start)] { task = :spare }
  } else {
    @own.tasks[day] = :spare
  }

  true
}

pub fn Trade.fits_bays(self, board: Board) -> Bool {
  every day, free in board.free_bays {
    @own.extra_bays(board, day) + @partner.extra_bays(board, day) <= free
  }
}

// A duty has to be given up before the other train can take it.
pub fn Trade.apply(self, edit board: Board) {
  for day, task in @own.tasks {
    changes = board.tasks[@own.train][day] != task
    if changes { board.assign(@own.train, day, :spare) }
    if @has_partner() and board.tasks[@partner.train][day] != @partner.tasks[day] {
      board.assign(@partner.train, day, @partner.tasks[day])
    }

    if changes { board.assign(@own.train, day, task) }
  }
}

// Where a train's tasks before some day leave it, and where those from that day on need it.
pub type Seam { left_at: Station, needed_at: Station }

pub fn Seam.new(fleet: Fleet, train: Size, tasks: [Task], day: Size) -> Seam {
  previous = tasks[..day].last_where(task => task is not :spare) else :spare
  next = tasks[day..].first_where(task => task is not :spare) else :spare
  left_at = fleet.end_of(previous) else fleet.trains[train].station
  Seam { left_at, needed_at: fleet.start_of(next) else left_at }
}

// If two seams share a station, swapping what follows them can't add to the empty running.
pub fn Seam.fits(self, other: Seam) -> Bool {
  @left_at == other.left_at
    or @left_at == other.needed_at
    or @needed_at == other.left_at
    or @needed_at == other.needed_at
}

fn Side.is_mid_visit(self, fleet: Fleet, day: Size) -> Bool {
  before = if day == 0 { fleet.trains[@train].last_task } else { @tasks[day - 1] }
  before.sequel() is not none
}

fn Side.extra_bays(self, board: Board, day: Size) -> Int {
  bays_for(@tasks[day]) - bays_for(board.tasks[@train][day])
}

fn bays_for(task: Task) -> Int {
  if task is :visit(_, _) { 1 } else { 0 }
}
