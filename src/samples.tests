// Small inputs for the tests of other modules. February 2027 begins on a Monday.
import time
import ./fleet { Fleet, Task }
import ./input
import ./network { Station }
import ./roster { Turn }
import ./sheets { Sheet, Sheets }

table header(sheet: Sheet) -> Str {
  :workshop    => "station,from,bays"
  :lines       => "from,to,km"
  :inspections => "inspection,limit_km,limit_days,workshop_days"
  :trains      => "train,class,station"
  :counters    => "train,inspection,km,done"
  :duties      => "duty,from,to,km,classes,days"
  :pins        => "date,duty,train"
}

// The rows of each sheet, with semicolons between them. Inspections may have a fifth cell.
pub data Sample {
  workshop: Text = "Depot,2027-01-01,1",
  lines: Text = "Depot,City,100",
  inspections: Text = "light,5000,30,1; heavy,100000,,2",
  trains: Text = "T1,single,Depot; T2,duplex,City",
  counters: Text = "T1,light,1000,2027-01-31; T1,heavy,2000,2027-01-01;"
    + "T2,light,0,2027-01-20; T2,heavy,0,2027-01-01",
  duties: Text = "out,Depot,City,500,,; back,City,Depot,700,duplex,Mon Tue",
  pins: Text = "",
}

pub fn Sample.text(self, sheet: Sheet) -> Text {
  rows = match sheet {
    :workshop => @workshop
    :lines => @lines
    :inspections => @inspections
    :trains => @trains
    :counters => @counters
    :duties => @duties
    :pins => @pins
  }

  has_includes = sheet is :inspections and rows.cut(';').0.count(",") == 4
  "{header(sheet)}{if has_includes { ",includes" } else { "" }};{rows};".replace(";", "\n")
}

pub const february = time.YearMonth { year: 2027, month: 2 }

pub fn Sample.fleet(self, month: time.YearMonth = february) -> Fleet {
  input.read_fleet(Sheets(sheet => @text(sheet)), month)
}

// A plan in which every train stands where it is.
pub fn idle_turns(fleet: Fleet) -> List<List<Turn>> {
  fleet.trains.map(train => List.filled(fleet.days.size, Turn {
    task: :spare,
    night: train.station,
  }))
}

// Gives a train a task, and leaves it standing at `night` from then on.
pub fn set_turn(edit turns: [Turn], day: Size, task: Task, night: Station) {
  for edit turn in turns[day..] { turn = Turn { task: :spare, night } }
  turns[day].task = task
}

pub const depot: Station = 0
pub const city: Station = 1
