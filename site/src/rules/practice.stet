// An imaginary plant, where the real cause is known and the page can play the test bench.
import random
import time { Date }
import ./evidence { PairCount, Sample }
import ./investigation { Investigation }
import ./sheet { Carton, Condition, Factor }
import ./sheet_csv
import ./spells { Spell }
import ./suspects { Cause, line_up }

// Four days on four presses. Glue G-212 usually went to press 2, mold M1 was usually on press 1,
// and mold M5 never left press 4.
pub const sheet_text: Str = embed "practice.csv"

const affected_rate = 0.5
const background_rate = 0.01
const peeled_in_complaint = 2

pub table Case | title: Str             | teaser: Str {
  companions   | "The usual companions" | "The failed cartons share a glue and a press. Only one is to blame."
  meeting      | "A bad combination"    | "Every glue, press, mold and shift has made good shoes. Yet some peel."
  twins        | "Never seen apart"     | "Some questions can't be answered from the cartons that you have."
  cold_days    | "Only some days"       | "This sheet has dates, and whatever went wrong didn't last all week."
  mystery      | "A new mystery"        | "A different cause each time. It could be one thing, or it could be two."
}

pub fn cartons() -> List<Carton> {
  (sheet_csv.read(sheet_text) catch _ { panic("the practice sheet is valid") }).cartons
}

pub fn january(day: Int) -> Date { Date.of(2027, 1, day) else panic("it's a day of January") }

// The same sheet, with twelve cartons to a day from January 4.
pub fn dated_cartons() -> List<Carton> {
  undated = cartons()
  List.filled_by(undated.size, at => Carton { ..undated[at], date: january(4 + at / 12) })
}

fn made_with(factor: Factor, value: Str) -> Condition { Condition { factor, value } }

// Returns the cause, and the two cartons that customers have already complained about.
fn plant(case: Case, cartons: [Carton], seed: Int) -> (Cause, List<Text>) {
  match case {
    :companions => (:single(made_with(:glue, "G-212")), ["C-106", "C-122"])
    :meeting =>
      (:together(made_with(:glue, "G-214"), made_with(:shift, "Night")), ["C-133", "C-147"])
    :twins => (:single(made_with(:mold, "M5")), ["C-104", "C-116"])
    :cold_days => {
      spell = Spell { condition: made_with(:press, "1"), from: january(5), to: january(6) }
      (:spell(spell), ["C-113", "C-133"])
    }
    :mystery => {
      var rng = random.new(seed)
      cause = draw_cause(cartons, edit rng)
      affected = cartons.filter(carton => cause.touches(carton)).map(carton => carton.id)
      (cause, rng.sample(affected, 2))
    }
  }
}

// Each kind of cause is as likely as the others, and touches from four cartons to half the sheet.
fn draw_cause(cartons: [Carton], edit rng: random.Rng) -> Cause {
  kind = rng.below(3)
  causes = line_up(cartons).map(suspect => suspect.cause).filter(cause => {
    is_of_kind = match cause {
      :single(_) => kind == 0
      :together(_, _) => kind == 1
      :either(_, _) => kind == 2
      :off_sheet | :everywhere | :spell(_) => false
    }

    is_of_kind and 4 <= cartons.count(carton => cause.touches(carton)) <= cartons.size / 2
  })

  rng.choice(causes) else panic("the practice sheet has causes of each kind")
}

pub fn open(case: Case, id: Int) -> Investigation {
  case_cartons = if case == :cold_days { dated_cartons() } else { cartons() }
  (cause, complained_of) = plant(case, case_cartons, id)
  complaints = case_cartons
    .filter(carton => complained_of.has(carton.id))
    .map(carton => Sample { carton, tested: 5, peeled: peeled_in_complaint })
  Investigation(id, case.title, case_cartons, complaints, planted: cause)
}

// Whether this is a practice case that still has only its two complaints.
pub fn is_untouched(investigation: Investigation) -> Bool {
  investigation.planted is not none
    and investigation.samples.map(it => it.peeled) == [peeled_in_complaint, peeled_in_complaint]
}

// Says whether each pair peels. Like a real bench, it can miss a bad carton or fail a good one.
pub fn flex(planted: Cause, carton: Carton, pairs: PairCount, seed: Int) -> List<Bool> {
  rate = if planted.touches(carton) { affected_rate } else { background_rate }
  var rng = random.new(seed)
  List.filled_by(pairs, _ => rng.chance(rate))
}
