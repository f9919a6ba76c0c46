// The room that's left for visits on each day of the year: the bays by day and by night, and the
// trains that the duties can spare. Visits that come round often get no dates, but take a share of
// each. A check is a visit of length 0, which starts and ends on the morning after its night.
import ../fleet { Fleet }
import ./chores { Chore, night_count }
import ./workload { Workload }

// However many chores there are, they're taken to leave some time for other visits.
const most_for_chores = 0.9

// Chores that don't fit are done sooner, by up to this many weeks' worth.
const weeks_of_chores_put_forward = 2.0

// Less time than this is a rounding error.
const no_time = 0.000001

// How many of the `members` can be in the workshop on each day, how many of those places are
// `free`, and how much `time` the chores leave in them. The frequent chores need `round` places in
// any `period` days.
data Room {
  members: List<Bool>,
  places: List<Int>,
  free: List<Int>,
  time: List<F64>,
  period: Size,
  round: F64,
}

// Without checks, a visit that has a bay by day has one by night too, so there are no `nights`.
pub type Capacity { bays: Room, nights: Room?, pools: List<Room>, horizon: Size }

// The direction in which a timetable is being filled.
pub table Toward | step: Int {
  start          | -1
  end            | 1
}

// All that's booked at first is the visits that began before the month.
pub fn Capacity.new(
  fleet: Fleet,
  workload: Workload,
  chores: [Chore],
  night_chores: [Chore],
) -> Capacity {
  bays = useful_bays(fleet)
  var capacity = Capacity {
    bays: Room(fleet.trains.map(_ => true), bays, chores),
    nights: if fleet.has_checks() {
      Room(fleet.trains.map(_ => true), bays, night_chores)
    } else {
      none
    },
    pools: workload.pools.map(pool => {
      Room(
        pool.members,
        List.filled_by(bays.size, day => min(bays[day], pool.spare[day % 7])),
        chores,
      )
    }),
    horizon: fleet.horizon(),
  }

  for id, train in fleet.trains {
    if train.last_task is :visit(_, days_left) { capacity.book(id, 0, days_left, :end) }
  }

  capacity
}

// Bays beyond one for each train are of no use.
pub fn useful_bays(fleet: Fleet) -> List<Int> {
  fleet.year_bays.map(count => min(Int(count), fleet.trains.size))
}

pub fn Capacity.has_bay(self, start: Size, length: Size, toward: Toward) -> Bool {
  (first_night, nights) = nights_of(start, length)
  @bays.fits(start, length, toward)
    and (@nights is not some(room) or room.fits(first_night, nights, toward))
}

// Whether the duties can all be covered without the train.
pub fn Capacity.can_spare(self, train: Size, start: Size, length: Size, toward: Toward) -> Bool {
  @pools.all(room => not room.members[train] or room.fits(start, length, toward))
}

// A visit that doesn't start in the year takes no room.
pub fn Capacity.book(edit self, train: Size, start: Size, length: Size, toward: Toward) {
  if start >= @horizon { return }
  @bays.book(start, length, toward)
  (first_night, nights) = nights_of(start, length)
  if edit @nights is some(room) { room.book(first_night, nights, toward) }
  for edit room in @pools {
    if room.members[train] { room.book(start, length, toward) }
  }
}

// The first night for which a visit keeps a bay, and how many there are.
fn nights_of(start: Size, length: Size) -> (Size, Size) {
  (if length == 0 { start - 1 } else { start }, night_count(length))
}

// Each week's chores are spread over its places.
fn Room.new(members: [Bool], places: [Int], chores: [Chore]) -> Room {
  var time = places.map(count => F64(count)), left_over = 0.0
  for week in reverse 0..places.size.ceil_div(7) {
    (start, end) = (7 * week, min(7 * week + 7, places.size))
    var work = 0.0
    for Chore { train, from, share, .. } in chores {
      if members[train] and from < end { work += share * F64(end - max(from, start)) }
    }

    available = time[start..end].sum()
    done = min(work + left_over, most_for_chores * available)
    left_over = min(work + left_over - done, weeks_of_chores_put_forward * work)
    if done > 0.0 {
      for edit free in time[start..end] { free *= 1.0 - done / available }
    }
  }

  frequent = chores.filter(chore => members[chore.train] and chore.is_frequent())
  period = frequent.min_by(chore => chore.period)?.period.floor() else 0.0
  round = frequent.sum(chore => chore.length * period / chore.period)
  Room { members, places, free: places, time, period: period.to_int_clamped(0, places.size), round }
}

// A visit has to wait until the chores that its neighbor displaced have been done.
fn Room.fits(self, start: Size, length: Size, toward: Toward) -> Bool {
  if length == 0 { return true }
  @time[edge(start, length, toward)] > no_time
    and @free[start..start + length].all(free => free > 0)
    and not @starves_chores(start, start + length)
}

// Whether a visit and the others near it would keep some train from its chore for a whole period.
// A visit that does that by itself can't be helped.
fn Room.starves_chores(self, start: Size, end: Size) -> Bool {
  if @period == 0 { return false }
  first = max(start - @period + 1, 0)
  var left = 0, booked = 0
  for day in first..min(end + @period - 1, @free.size) {
    (left, booked) = (left + @left_on(day, start, end), booked + @places[day] - @free[day])
    gone = day - @period
    if gone >= first {
      (left, booked) = (left - @left_on(gone, start, end), booked - @places[gone] + @free[gone])
    }

    if gone >= first - 1 and booked > 0 and F64(left) + no_time < @round { return true }
  }

  false
}

// The places that would be free on `day`, with one more visit on the days `start..end`.
fn Room.left_on(self, day: Size, start: Size, end: Size) -> Int {
  max(@free[day] - if start <= day < end { 1 } else { 0 }, 0)
}

// The chores that a visit displaces take the time that's free just beyond it. Those that it keeps
// waiting for longer than their period are lost, and take none.
fn Room.book(edit self, start: Size, length: Size, toward: Toward) {
  if length == 0 { return }
  each_day = 1.0 - @chore_time_lost(start, length) / F64(length)
  var owed = 0.0, day = edge(start, length, toward)
  while start <= day < start + length or (owed > no_time and 0 <= day < @time.size) {
    if start <= day < start + length {
      if @free[day] > 0 { owed += each_day }
      @free[day] -= 1
    }

    taken = min(owed, @time[day])
    @time[day] -= taken
    owed -= taken
    day += toward.step
  }
}

// The time that a visit would take from the frequent chores for good, even with no other near it.
// This goes by averages, with their margin, and only says how much less time a booking displaces.
fn Room.chore_time_lost(self, start: Size, length: Size) -> F64 {
  if @period == 0 { return 0.0 }
  span = max(@period, length)
  left = @places[start] * span - length
  (@round * F64(span) / F64(@period) - F64(left)).clamp(0.0, F64(length))
}

// The day of a visit that's met first, going in this direction.
fn edge(start: Size, length: Size, toward: Toward) -> Int {
  if toward is :end { start } else { start + length - 1 }
}
