// Decides which bookings the plan is held to. The search times a visit better than the estimate
// does, wherever it can see all that depends on it. So a booking is kept for just two reasons: its
// group's timetable `binds_in_full`, or it `binds_alone`.
import ../fleet { Fleet, lookahead_days }
import ./booking { Booking }
import ./groups { Group }

// Whether the plan has to follow the whole of a group's timetable, which gave these bookings.
pub fn binds_in_full(fleet: Fleet, group: Group, bookings: [Booking], has_others: Bool) -> Bool {
  if group.is_rare() { return true }
  if group.cycle <= F64(fleet.days.size) { return false }

  // A pin asks for one visit, and not for the rest of its queue.
  queued = bookings.filter(booking => booking.stake is not :pins)
  if queued.any(booking => is_hidden(fleet, booking)) { return true }

  // Checks fill the nights that the search would have to move a queue of long visits into.
  has_long_queue = queued.any(booking => booking.visit.length > 1 and booking.is_firm())
  if has_long_queue and fleet.has_checks() { return true }

  // Dates are exact, and give a draft that has no other bookings a better start.
  not has_others
    and queued.all(booking => booking.stake is :cover and not booking.visit.is_due_by_km())
}

// Whether a booking is needed even if the rest of its timetable is left to the search.
pub fn binds_alone(fleet: Fleet, booking: Booking) -> Bool {
  match booking.stake {
    :limits => is_hidden(fleet, booking) or leads_long_queue(fleet, booking)
    :pins => comes_into_month(fleet, booking)
    :cover => is_hidden(fleet, booking)
  }
}

// Whether it's brought forward for a reason that the plan's own days don't show: it isn't yet due
// when they end, or it falls due after the workshop has lost bays. A small overlap at the plan's
// end can be left to next month's.
fn is_hidden(fleet: Fleet, booking: Booking) -> Bool {
  Booking { visit, day, .. } = booking
  if not is_brought_in(fleet, booking) { return false }
  eve = if visit.length == 0 { 1 } else { 0 }  // A check has the bays of the date before its start.
  (visit.is_first and visit.due >= fleet.days.size and visit.due - day > lookahead_days / 2)
    or fleet.year_bays[visit.due - eve] < fleet.year_bays[day - eve]
}

// Whether a long visit has to keep its place in a queue that runs on past the plan's own days. Next
// month may be too late to begin that queue.
fn leads_long_queue(fleet: Fleet, booking: Booking) -> Bool {
  booking.visit.is_first and booking.visit.length > 1 and is_brought_in(fleet, booking)
}

// Whether it's been brought forward, and would otherwise end after the plan's own days.
fn is_brought_in(fleet: Fleet, booking: Booking) -> Bool {
  booking.day < booking.fallback and booking.fallback + booking.visit.length > fleet.days.size
}

// Whether the visit has to come into the month from beyond the plan's end.
fn comes_into_month(fleet: Fleet, booking: Booking) -> Bool {
  booking.day < fleet.month_days and booking.visit.due >= fleet.days.size
}
