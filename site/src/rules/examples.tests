// Small sheets, and short ways to write them, for the tests of the rules.
import ./evidence { PairCount, Sample, WeighedSample }
import ./practice
import ./sheet { Carton, Condition }
import ./spells { Spell }
import ./suspects { Cause }

pub fn glue(value: Str) -> Condition { Condition { factor: :glue, value } }
pub fn press(value: Str) -> Condition { Condition { factor: :press, value } }
pub fn mold(value: Str) -> Condition { Condition { factor: :mold, value } }
pub fn shift(value: Str) -> Condition { Condition { factor: :shift, value } }

// Each row has a letter for the glue, the press, the mold and the shift. Cartons count from 1.
pub fn sheet_of(rows: [Str]) -> List<Carton> {
  List.filled_by(rows.size, at => {
    row = rows[at]
    Carton { id: "{at + 1}", glue: row[0..1], press: row[1..2], mold: row[2..3], shift: row[3..4] }
  })
}

// Glue A ran on press 1 except in carton 4. Glue C and mold z always occurred together.
pub fn small_sheet() -> List<Carton> {
  sheet_of(["A1xD", "A1yN", "A1xN", "A2yD", "B2xD", "B2yN", "C2zD", "C3zN"])
}

// A sample from the carton that has this number in its name, such as 3 or C-103.
pub fn sample_from(cartons: [Carton], number: Int, peeled: Int, of: PairCount = 5) -> Sample {
  carton = cartons.first_where(it => it.id == "{number}" or it.id == "C-{number}")
    else panic("the sheet has that carton")
  Sample { carton, tested: of, peeled }
}

pub fn sample(carton: Int, peeled: Int, of: PairCount = 5) -> Sample {
  sample_from(small_sheet(), carton, peeled, of: of)
}

// The same, as the functions that work out a score take it.
pub fn weighed(carton: Int, peeled: Int, of: PairCount = 5) -> WeighedSample {
  sample(carton, peeled, of: of).weighed() else panic("it isn't a trace")
}

pub fn example_sample(carton: Int, peeled: Int, of: PairCount = 5) -> Sample {
  sample_from(practice.cartons(), carton, peeled, of: of)
}

pub fn dated_sample(carton: Int, peeled: Int, of: PairCount = 5) -> Sample {
  sample_from(practice.dated_cartons(), carton, peeled, of: of)
}

// The example sheet, as if the whole run had used one batch of glue.
pub fn one_glue_sheet() -> List<Carton> {
  practice.cartons().map(carton => Carton { ..carton, glue: "G-211" })
}

// With so few values, generated cartons often share them.
pub type Level = a | b | c
pub data Recipe { glue: Level, press: Level, mold: Level, is_night: Bool }

pub fn sheet_from(first: Recipe, others: [Recipe]) -> List<Carton> {
  rows = ([first] + others[..min(others.size, 11)]).map(recipe => {
    "{recipe.glue.name}{recipe.press.name}{recipe.mold.name}{if recipe.is_night { "N" } else { "D" }}"
  })

  sheet_of(rows.map(row => row[..]))
}

pub type DayOfJanuary = Int where 1 <= it <= 5

// Gives the cartons these dates, over and over, in no particular order.
pub fn with_days(cartons: [Carton], first: DayOfJanuary, others: [DayOfJanuary]) -> List<Carton> {
  days = [first] + others
  List.filled_by(cartons.size, at => {
    Carton { ..cartons[at], date: practice.january(days[at % days.size]) }
  })
}

pub fn spell(condition: Condition?, from: Int, to: Int) -> Cause {
  :spell(Spell { condition, from: practice.january(from), to: practice.january(to) })
}
