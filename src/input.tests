import ./draft
import ./rules { Plan }
import ./samples { Sample }
import ./year/outlook { Outlook }

fn refusal(sample: Sample) -> Text {
  _ = sample.fleet() catch e { return "{e}" }
  "accepted"
}

test "names become positions, and dates become days" {
  read = Sample {}.fleet()
  expect read.month_days == 28 and read.days.size == 42
  expect read.trains[1].station == 1
  expect read.trains[0].counters
    == [Counter { km: 1000, done_on: -1 }, Counter { km: 2000, done_on: -31 }]
  expect read.duties[0].suits == [true, true] and read.duties[1].suits == [false, true]
  expect read.days[1].duties == [0, 1] and read.days[2].duties == [0]
  expect read.days[6].duties == [0] and read.days[7].duties == [0, 1]
}

test "a number of bays holds until the next row's date" {
  read = Sample { workshop: "Depot,2027-02-01,2; Depot,2027-02-03,0; Depot,2027-02-04,1" }.fleet()
  expect read.days[..5].map(day => day.bays) == [2, 2, 0, 1, 1]
}

test "the plan looks far enough ahead for the longest visit" {
  expect Sample { inspections: "light,5000,30,1; heavy,100000,,40" }.fleet().days.size == 68
}

test "mistakes in the workshop and the lines" {
  expect refusal(Sample { workshop: each("", "Depot,2027-02-02,1") })
    == "workshop.csv: no row gives the bays on 2027-02-01"
  expect refusal(Sample { workshop: "Depot,2027-01-01,1; City,2027-01-02,1" })
    == "workshop.csv: line 3: there can be only one workshop"
  expect refusal(Sample { workshop: "Depot,2027-01-01,1; Depot,2027-01-01,2" })
    == "workshop.csv: line 3: the date must be later than the one above"
  expect refusal(Sample { workshop: "Depot,2027-01-01,-1" })
    == "workshop.csv: bays: must be at least 0, on line 2"
  expect refusal(Sample { lines: "Town,City,5" }) == "lines.csv: no route joins Depot and Town"
  expect refusal(Sample { lines: "Depot,City,1000000000; City,Town,1" })
    == "lines.csv: the route from Depot to Town is over a billion km"
}

test "mistakes in the inspections and the trains" {
  expect refusal(Sample { inspections: "light,,,1" })
    == "inspections.csv: line 2: give limit_km, limit_days or both"
  expect refusal(Sample { inspections: "light,1,,1; light,2,,1" })
    == "inspections.csv: line 3: light is listed twice"
  expect refusal(Sample { trains: "T1,a,City; T1,a,City" })
    == "trains.csv: line 3: T1 is listed twice"
  expect refusal(Sample { trains: "T1,a b,City" }) == "trains.csv: line 2: a class must be one word"
  expect refusal(Sample { trains: "T1,a,Town" })
    == "trains.csv: line 2: station Town isn't in lines.csv"
  expect refusal(Sample { trains: ",a,City" }) == "trains.csv: train: can't be blank, on line 2"
  expect refusal(Sample { trains: "T1,a\u{a0},City" })
    == "trains.csv: class: can't begin or end with a line break or a special space, on line 2"
}

test "an inspection includes those that it names, and all that they include" {
  space = each(" ", "\t", "\u{a0}")
  read = Sample {
    inspections: "a,1,,1,; b,1,,3,c{space}d c; c,1,,3,a; d,1,,1,a",
    trains: "",
    counters: "",
  }.fleet()

  expect read.inspections.map(inspection => inspection.includes) == [[], [0, 2, 3], [0], [0]]
}

test "the column of includes may have spaces around its name, like the others" {
  text = "inspection,limit_km,limit_days,workshop_days, includes \na,1,,1,\nb,1,,1,a\n"
  expect read_inspections(Sheets(_ => text))[1].includes == [0]
}

test "an inspection can't include an unknown one, a longer one or itself" {
  (inspections, message) = each(
    ("a,1,,1,; b,1,,1,a A", "line 3: inspection A isn't in inspections.csv"),
    ("a,1,,1,b; b,1,,2,", "line 2: a can't include b, which has more workshop_days"),
    ("a,1,,1,; b,1,,1,b", "line 3: b includes itself"),
    ("a,1,,1,b; b,1,,1,c; c,1,,1,d; d,1,,1,b", "line 3: b includes itself"),
  )

  expect refusal(Sample { inspections }) == "inspections.csv: {message}"
}

test "every train needs exactly one counter for each inspection" {
  expect refusal(Sample { counters: "T1,light,0,2027-01-01" })
    == "counters.csv: T1 has no counter for heavy"
  expect refusal(Sample { counters: "T1,light,0,2027-01-01; T1,light,5,2027-01-01" })
    == "counters.csv: line 3: T1 already has a counter for light"
  expect refusal(Sample { counters: "T9,light,0,2027-01-01" })
    == "counters.csv: line 2: train T9 isn't in trains.csv"
  expect refusal(Sample { counters: "T1,roof,0,2027-01-01" })
    == "counters.csv: line 2: inspection roof isn't in inspections.csv"
}

test "an inspection can't be dated in the future" {
  expect refusal(Sample {
    counters: each("T1,light,0,2072-01-01", "T1,light,0,2027-02-01", "T1,heavy,0,2027-02-02"),
  }) == "counters.csv: line 2: that inspection wouldn't have begun before 2027-02-01"
}

test "the night before the month is over, so no check can be under way" {
  sample = Sample { inspections: "check,5000,,0", trains: "T1,a,Depot" }
  expect refusal(Sample { ..sample, counters: "T1,check,0,2027-01-31" }) == "accepted"
  expect refusal(Sample { ..sample, counters: "T1,check,0,2027-02-01" })
    == "counters.csv: line 2: that inspection wouldn't have begun before 2027-02-01"
}

test "a visit that's under way has to be possible" {
  expect refusal(Sample { counters: "T1,heavy,5,2027-02-01" })
    == "counters.csv: line 2: T1 is being inspected, so it must be at the workshop with 0 km"
  expect refusal(Sample { counters: "T2,heavy,0,2027-02-01" })
    == "counters.csv: line 2: T2 is being inspected, so it must be at the workshop with 0 km"
  expect refusal(Sample {
    inspections: "a,1,,2; b,1,,2",
    counters: "T1,a,0,2027-02-01; T1,b,0,2027-02-01",
  }) == "counters.csv: line 3: T1 is already in the workshop for another inspection"

  expect refusal(Sample {
    workshop: "Depot,2027-01-01,1; Depot,2027-02-02,0",
    inspections: "a,1,,3",
    trains: "T1,a,Depot",
    counters: "T1,a,0,2027-02-02",
  }) == "workshop.csv: there are too few bays on 2027-02-02 for the trains that are already inside"
}

test "mistakes in the duties" {
  expect refusal(Sample { duties: "a,City,City,5,,; a,City,City,5,," })
    == "duties.csv: line 3: a is listed twice"
  expect refusal(Sample { duties: "a,City,City,5,,Mon-Fri" })
    == "duties.csv: line 2: Mon-Fri isn't one of Mon Tue Wed Thu Fri Sat Sun"
  expect refusal(Sample { duties: "a,City,City,0,," })
    == "duties.csv: km: must be 1 to 1000000000, on line 2"
}

test "a duty's name can't end with the mark of a check, but may with another inspection's name" {
  sample = Sample { inspections: "light,5000,,0; heavy,100000,,2" }
  expect refusal(Sample { ..sample, duties: "{each("", "a", ".", "a>")}+light,City,City,5,," })
    == "duties.csv: line 2: a duty's name can't end with +light, which marks a check"
  expect refusal(Sample {
    ..sample,
    duties: "{each("light", "a+heavy", "a+lights", "a+")},City,City,5,,",
  }) == "accepted"
}

test "pins count in the month and the 366 days after it" {
  (visit_days, last_day, last, too_late) = (each(2, 366), 28 + 365, "2028-02-29", "2028-03-01")
  read = Sample {
    inspections: "light,5000,30,1; heavy,100000,,{visit_days}",
    pins: "{too_late},out,T1; {last},out,T2; 2027-02-01,out,T1; 2027-01-31,out,T2;"
      + "0000-01-01,out,T1; 9999-12-31,out,T1; 2027-01-25,back,T2",
  }.fleet()

  var expected = List<Size?>.filled(last_day + 1, none)
  (expected[0], expected[last_day]) = (0, 1)
  expect read.duties[0].pins == expected and read.duties[1].pins.is_empty()
}

test "mistakes in the pins, whatever their date" {
  (monday, wednesday) =
    each(("2027-02-01", "2027-02-03"), ("2026-01-05", "2026-01-07"), ("2027-12-06", "2027-12-08"))
  (row, message) = each(
    ("{monday},Out,T2", "duty Out isn't in duties.csv"),
    ("{monday},back,T9", "train T9 isn't in trains.csv"),
    ("{wednesday},back,T2", "duty back doesn't run on Wed {wednesday}"),
    ("{monday},out,T2", "duty out is already pinned on {monday}"),
    ("{monday},out,T1", "duty out is already pinned on {monday}"),
    ("{monday},back,T1", "train T1 is already pinned on {monday}"),
  )

  above = "{monday},out,T1; {wednesday},out,T1"
  expect refusal(Sample { pins: "{above}; {row}" }) == "pins.csv: line 4: {message}"
  expect refusal(Sample { pins: "{above}; {monday},back,T2" }) == "accepted"
}

test "a list that has only a line break is blank, and so means all" {
  read = Sample { duties: "out,Depot,City,500,\"\n\",\"\n\"" }.fleet()
  expect read.days.all(day => day.duties == [0])
  expect read.duties[0].suits == [true, true]
}

fn with_pin() -> Sample { Sample { pins: "2027-02-09,back,T2" } }

// Pads one cell of each row. A column that the sheet doesn't have leaves it as it was.
fn padded(text: Str, column: Size, before: Str, after: Str) -> Text {
  var rows = List<Text>()
  for number, line in text.lines() {
    var cells = line.split(',').map(cell => "{cell}")
    if number > 0 and column < cells.size and not line.is_empty() {
      cells[column] = "\"{before}{cells[column]}{after}\""
    }

    rows.push(cells.join(","))
  }

  rows.join("\n")
}

test "white space around a cell is ignored or refused, and never changes the fleet" {
  (changed, column) = (each(sheets.Sheet.all), each(0..6))
  space = each(" ", "\t", "\n", "\r\n", "\u{a0}", "\u{2009}", "\u{3000}")
  (before, after) = each((space, ""), ("", space))
  source = Sheets(sheet => {
    text = with_pin().text(sheet)
    if sheet == changed { padded(text, column, before, after) } else { text }
  })

  read = read_fleet(source, samples.february) catch Invalid(_) {
    expect space is not " " | "\t"
    return
  }

  plain = with_pin().fleet()
  expect read.duties == plain.duties
  expect read.trains == plain.trains and read.inspections == plain.inspections
  expect read.days == plain.days and read.network.names == plain.network.names
}

test "a sheet needs its header" {
  text = each("", "Depot,City,100\n")
  expect Sheets(_ => text).rows<LineRow>(:lines) fails Invalid {
    sheet: :lines,
    message: "the header has no column named from",
  }
}

test "a damaged sheet is refused, or else can be planned" (
  damaged: sheets.Sheet,
  position: u16,
  new: u8,
) {
  fleet = read_fleet(
    Sheets(sheet => {
      text = with_pin().text(sheet)
      if sheet != damaged { return text }
      at = Int(position) % text.size
      pieces: [Str] = ["", "0", "9", "99999999999999999999", "-", ",", "\"", "\n", " ", "é"]
      "{text[..at]}{pieces[Int(new) % pieces.size]}{text[at + 1..]}"
    }),
    time.YearMonth { year: 2027, month: 2 },
  ) catch Invalid(_) {
    return
  }

  _ = Plan(fleet, draft.first_draft(fleet, Outlook(fleet)).turns(fleet))
}
