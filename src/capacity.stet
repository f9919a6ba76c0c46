// The room that's left for visits on each day of the year: the bays, and the trains that the duties
// can spare.
import ./fleet { Fleet }
import ./workload { Workload }

// How many more of the `members` can be in the workshop on each day.
data Room { members: List<Bool>, places: List<Int> }

pub type Capacity { bays: Room, pools: List<Room> }

// All that's taken at first is by the visits that began before the month.
pub fn Capacity.new(fleet: Fleet, workload: Workload) -> Capacity {
  days = fleet.year_bays.size
  var capacity = Capacity {
    bays: Room {
      members: fleet.trains.map(_ => true),
      places: List.filled_by(days, day => fleet.year_bays[day]),
    },
    pools: workload.pools.map(pool => Room {
      members: pool.members,
      places: List.filled_by(days, day => pool.spare[day % 7]),
    }),
  }

  for id, train in fleet.trains {
    if train.last_task is :visit(_, days_left) { capacity.book(id, 0, days_left) }
  }

  capacity
}

pub fn Capacity.has_bay(self, start: Size, length: Size) -> Bool { @bays.fits(start, length) }

// Whether the duties can all be covered without the train.
pub fn Capacity.can_spare(self, train: Size, start: Size, length: Size) -> Bool {
  @pools.all(room => not room.members[train] or room.fits(start, length))
}

pub fn Capacity.book(edit self, train: Size, start: Size, length: Size) {
  @bays.book(start, length)
  for edit room in @pools {
    if room.members[train] { room.book(start, length) }
  }
}

fn Room.fits(self, start: Size, length: Size) -> Bool {
  @places[start..start + length].all(places => places > 0)
}

fn Room.book(edit self, start: Size, length: Size) {
  for edit places in @places[start..start + length] { places -= 1 }
}
