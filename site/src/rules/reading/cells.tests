// Cells to read, and what the reader says of them, for the reader's tests.
import ../sheet { Carton }
import ../sheet_csv { read, read_after }

pub const headings = "carton,glue,press,mold,shift,tested,peeled\n"

pub fn refusal(text: Str) -> Text {
  _ = read(text) catch problem { return problem.message }
  "accepted"
}

pub fn refusal_after(earlier: [Carton], text: Str) -> Text {
  _ = read_after(earlier, text) catch problem { return problem.message }
  "accepted"
}

pub fn numbered_sheet(cartons: Int, glues: Int) -> Text {
  headings + List.filled_by(cartons, at => "{at},G{at % glues},1,x,Day").join("\n")
}

pub fn dated_sheet(cartons: Int, conditions: Int, dates: Int) -> Text {
  rows = List.filled_by(cartons, at => {
    "{at},G{at % (conditions - 3)},1,x,Day,2027-01-{(at % dates + 1).zero_pad(2)}"
  })

  "carton,glue,press,mold,shift,date\n{rows.join("\n")}"
}

pub fn with_dates(dates: [Str]) -> Text {
  rows = List.filled_by(dates.size, at => "{at},A,1,x,D,\"{dates[at]}\"")
  "carton,glue,press,mold,shift,Date\n{rows.join("\n")}"
}

pub const unknown_advice = "Fill it in, or else take the row out and hold that carton by hand."

// Each list has the ways to write one value.
pub const unknowns: List<List<Str>> = [
  ["?"],
  ["???"],
  ["-"],
  ["—"],
  ["？"],
  ["n/a", "N/A", " N/a "],
  ["#N/A", "#n/a"],
  ["unknown", "UNKNOWN"],
  ["tbd", "TBD"],
  ["NULL", "null"],
  ["#NULL!", "#Null!"],
  ["#REF!", "#ref!"],
  ["#VALUE!", "#value!"],
  ["#NAME?", "#name?"],
  ["#NUM!", "#num!"],
  ["#DIV/0!", "#div/0!"],
]
