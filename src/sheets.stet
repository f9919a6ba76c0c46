// Reads the rows of the input's CSV files, and says where one is wrong.
import csv

pub type Sheet = workshop | lines | inspections | trains | counters | duties | pins

pub fn Sheet.file_name(self) -> Text { "{@name}.csv" }

pub data Invalid { sheet: Sheet, message: Text }

Invalid is Shown {
  fn text(self) -> Text { "{@sheet.file_name()}: {@message}" }
}

// The line of a sheet that a row came from.
pub data Place { sheet: Sheet, line: Int }

pub fn Place.invalid(self, message: Str) -> Invalid {
  Invalid { sheet: @sheet, message: "line {@line}: {message}" }
}

// The text of each sheet.
pub type Sheets { texts: List<Text> }

pub fn Sheets.new<E>(read: fn(Sheet) -> Text fails E) -> Sheets {
  Sheets { texts: Sheet.all.map(sheet => read(sheet)) }
}

// The sheet may leave out the `optional` columns.
pub fn Sheets.rows<T: csv.Csv + Owned>(
  self,
  sheet: Sheet,
  optional: [Str] = [],
) -> List<(Place, T)> {
  var reader = csv.named_reader(@texts[Int(sheet)], ',') catch e {
    fail Invalid { sheet, message: "{e}" }
  }

  // Otherwise an empty file, or one row with no header, would pass for a sheet with no rows.
  for column in csv.column_names<T>() {
    if not optional.has(column) and not reader.names.any(name => name.trim() == column) {
      fail Invalid { sheet, message: "the header has no column named {column}" }
    }
  }

  decode_rows<T>(edit reader, sheet, optional) catch e { fail Invalid { sheet, message: "{e}" } }
}

fn decode_rows<T: csv.Csv + Owned>(
  edit reader: csv.Reader,
  sheet: Sheet,
  optional: [Str],
) -> List<(Place, T)> {
  var rows = List<(Place, T)>()
  while reader.next() {
    row = reader.decode<T>(csv.RecordOptions { trim_cells: true, allow_missing: optional })
    rows.push((Place { sheet, line: reader.line }, row))
  }

  rows
}
