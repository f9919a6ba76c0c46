// What the duties ask of the trains in the long run: how many have to stay out, and how far each
// will go. Duties repeat every week, so lists of seven are indexed by the day modulo 7.
import ../fleet { Duty, Fleet, Inspection, InspectionId, Weekday }
import ../tracker { Tracker }

const rounding_error = 0.000001

// Trains that can stand in for each other, and how many of them the duties leave over.
pub data Pool { members: List<Bool>, spare: List<Int> }

// A duty, and its `km` once it has its part of the empty running.
pub data Run { duty: Duty, km: Int }

// A usable pin, with the `km` of its run.
pub data PinnedRun { day: Size, train: Size, km: Int }

// A train's part of one day's duties: the chance that it runs one, and its km on average.
data Share { busy: F64 = 0.0, km: F64 = 0.0 }

// A train isn't `in_service` if it can never get to the workshop. There's a pool for the whole
// fleet, and one for each set of trains that suits a duty. `daily_km` has a list for each train.
pub type Workload {
  pub readonly runs: List<Run>,
  pub readonly pins: List<PinnedRun>,
  pub readonly in_service: List<Bool>,
  pub readonly pools: List<Pool>,
  pub readonly daily_km: List<List<F64>>,
  shares: List<List<Share>>,
}

pub fn Workload.new(fleet: Fleet, duties: [Duty]) -> Workload {
  in_service = List.filled_by(fleet.trains.size, train => {
    Tracker(fleet, train).allows(fleet, 1, :visit(0, 0))
  })

  var groups: List<List<Bool>> = [in_service]
  for duty in duties { groups.push_unique(common(duty.suits, in_service)) }

  // The duties with the least choice of trains are served first, and then the longest.
  runs = with_empty_runs(fleet, duties).sorted_by(run => (count_of(run.duty.suits), -run.km))
  var workload = Workload {
    runs,
    pins: runs.flat_map(run => {
      run.duty.usable_pins(fleet.year_days())
        .map(((day, train)) => PinnedRun { day, train, km: run.km })
    }),
    pools: groups.map(members => Pool { members, spare: List.filled(7, count_of(members)) }),
    shares: List.filled(7, List.filled(fleet.trains.size, Share {})),
    daily_km: [],
    in_service,
  }

  for run in runs { workload.add(fleet, run) }
  var daily_km = List.filled_by(fleet.trains.size, train => workload.km_of(fleet, train))

  // A train that has a pin runs that, in place of its share.
  for pin in workload.pins { daily_km[pin.train][pin.day] = F64(pin.km) }
  workload.daily_km = daily_km
  workload
}

// Over a week, a station may get more trains than its duties take away. The duties that bring them
// are lengthened by the run to the nearest station that's short of trains.
fn with_empty_runs(fleet: Fleet, duties: [Duty]) -> List<Run> {
  var wanted = fleet.network.names.map(_ => 0)
  for duty in duties {
    wanted[duty.from] += runs_a_week(duty)
    wanted[duty.to] -= runs_a_week(duty)
  }

  duties.map(duty => {
    var empty_km = 0
    for _ in 0..runs_a_week(duty) {
      if wanted[duty.to] >= 0 { break }
      nearest = List
        .filled_by(wanted.size, station => station)
        .filter(station => wanted[station] > 0)
        .sorted_by(station => fleet.network.distance(duty.to, station))[0]
      empty_km += fleet.network.distance(duty.to, nearest)
      wanted[duty.to] += 1
      wanted[nearest] -= 1
    }

    Run { duty, km: duty.km + empty_km / runs_a_week(duty) }
  })
}

fn runs_a_week(duty: Duty) -> Int { Weekday.all.count(weekday => duty.weekdays.has(weekday)) }

// A duty that no train is left for adds nothing.
fn Workload.add(edit self, fleet: Fleet, run: Run) {
  suited = common(run.duty.suits, @in_service)
  holders = @pools.map(pool => common(suited, pool.members) == suited)
  for day in 0..7 {
    if not run.duty.weekdays.has(fleet.weekday(day)) { continue }
    if any id, pool in @pools { holders[id] and pool.spare[day] == 0 } { continue }
    for id, edit pool in @pools {
      if holders[id] { pool.spare[day] -= 1 }
    }

    share_out(edit @shares[day], suited, run.km)
  }
}

// The trains that suit a duty share it in proportion to the time that they have free.
fn share_out(edit shares: [Share], suited: [Bool], km: Int) {
  var free = 0.0
  for train, share in shares {
    if suited[train] { free += 1.0 - share.busy }
  }

  for train, edit share in shares {
    if not suited[train] { continue }
    part = (1.0 - share.busy) / max(free, 1.0)
    share = Share { busy: share.busy + part, km: share.km + part * F64(km) }
  }
}

// How far a train is expected to go on each day of the year. While a queue lasts, the trains in the
// bays leave their share to the others, so this takes the bays to be as full as the duties allow.
fn Workload.km_of(self, fleet: Fleet, train: Size) -> List<F64> {
  var stretches = List.filled(fleet.year_bays.size, 1.0)
  for pool in @pools {
    if not pool.members[train] { continue }
    size = count_of(pool.members)
    for day, edit stretch in stretches {
      on_duty = size - pool.spare[day % 7]
      outside = max(size - fleet.year_bays[day], on_duty)
      if on_duty > 0 { stretch = max(stretch, F64(size) / F64(outside)) }
    }
  }

  List.filled_by(stretches.size, day => {
    share = @shares[day % 7][train]
    if share.busy > 0.0 { share.km * min(stretches[day], 1.0 / share.busy) } else { 0.0 }
  })
}

// Whether the duties ever leave a train over for so many days in a row.
pub fn Workload.can_spare(self, train: Size, length: Size) -> Bool {
  any start in 0..7 {
    every day in start..start + min(length, 7) {
      @pools.all(pool => not pool.members[train] or pool.spare[day % 7] > 0)
    }
  }
}

// How many days a train works between two visits, which is infinite if it never falls due.
pub fn Workload.cycle(self, train: Size, inspection: Inspection) -> F64 {
  weekly_km = @shares.sum(shares => shares[train].km)
  var by_km = inspection.limit_km.map(km => 7.0 * F64(km) / weekly_km) else F64.infinity()

  // A check lasts for only a few duties, and the km for part of another are of no use.
  if inspection.is_check() and weekly_km > 0.0 {
    duties_a_day = @shares.sum(shares => shares[train].busy) / 7.0
    by_km = max((by_km * duties_a_day + rounding_error).floor(), 1.0) / duties_a_day
  }

  min(by_km, inspection.limit_days.map(days => F64(days)) else F64.infinity())
}

// Whether the train's km bring the inspection round sooner than its date does.
pub fn Workload.wears_out(self, train: Size, inspection: Inspection) -> Bool {
  inspection.limit_days is not some(days) or @cycle(train, inspection) < F64(days)
}

// The share of an inspection's cycles that end in a visit of its own, and not one that includes it.
pub fn Workload.own_share(self, fleet: Fleet, train: Size, id: InspectionId) -> F64 {
  var share = 1.0
  for other in fleet.inspections {
    if not other.includes.has(id) or @cycle(train, other) == F64.infinity() { continue }
    cycles = @cycle(train, other) / @cycle(train, fleet.inspections[id])
    if cycles <= 1.0 + rounding_error { return 0.0 }
    share = min(share, (cycles - rounding_error).floor() / cycles)
  }

  share
}

pub fn Workload.shortest_cycle(self, inspection: Inspection) -> F64 {
  var shortest = F64.infinity()
  for train in 0..@in_service.size { shortest = min(shortest, @cycle(train, inspection)) }
  shortest
}

fn common(these: [Bool], those: [Bool]) -> List<Bool> {
  List.filled_by(these.size, train => these[train] and those[train])
}

fn count_of(members: [Bool]) -> Int { members.count(is_member => is_member) }
