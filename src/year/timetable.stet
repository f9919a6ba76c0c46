// Visits of the year ahead, each with the day on which it starts.
import ./capacity { Capacity }
import ./due_visit { DueVisit }

// `start` is the fleet's horizon, if the visit has to wait until after the year.
pub data Entry { visit: DueVisit, start: Size }

// The day after the visit.
pub fn Entry.end(self) -> Size { @start + @visit.length }

pub data Timetable { entries: List<Entry> = [] }

// `start_of` is given each visit's place in the list.
pub fn Timetable.of(visits: [DueVisit], start_of: fn(Size) -> Size) -> Timetable {
  Timetable {
    entries: List.filled_by(visits.size, at => Entry { visit: visits[at], start: start_of(at) }),
  }
}

pub fn Timetable.plus(take self, other: Timetable) -> Timetable {
  Timetable { entries: @entries + other.entries }
}

pub fn Timetable.visits(self) -> List<DueVisit> { @entries.map(entry => entry.visit) }

// The places of its entries, in the order in which they start.
pub fn Timetable.order(self) -> List<Size> {
  List.filled_by(@entries.size, at => Size(at)).sorted_by(at => @entries[at].start)
}

pub fn Timetable.book(self, edit capacity: Capacity) {
  for Entry { visit, start } in @entries { visit.book(edit capacity, start, :start) }
}

// Whether some train has to last longer than its share of the duties would allow.
pub fn Timetable.needs_steering(self) -> Bool {
  @entries.any(entry => entry.visit.is_due_by_km() and entry.start > entry.visit.due)
}
