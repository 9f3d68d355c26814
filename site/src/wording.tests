import ./rules/companions { inseparable }
import ./rules/examples {
  Recipe, glue, mold, press, sheet_from, sheet_of, shift, small_sheet, spell,
}
import ./rules/sheet { Carton, Factor, conditions_of }
import ./rules/sheet_csv
import ./rules/suspects { line_up }
import ./rules/twin_groups { groups_of }

test "a condition's name says its factor once" {
  conditions = [
    press("2"), press("Press 2"), shift("Night"), shift("B"), shift("06-14"), mold("M1"),
  ]
  expect conditions.map(condition_name)
    == ["Press 2", "Press 2", "Night shift", "Shift B", "Shift 06-14", "Mold M1"]
}

// The ways that people write one value. A browser shows any run of spaces as one.
fn written(value: Str, factor: Factor) -> List<Text> {
  [
    value,
    unicode.upper(value),
    value.replace(" ", "  "),
    value.replace(" ", "\u{a0}"),
    "{factor.label} {value}",
    "{value} {factor.name}",
    condition_name(Condition { factor, value }),
  ]
}

test "a sheet has one condition, with a name of its own, for each value however it's written" (
  factor: Factor,
  first: (u8, u8),
  others: [(u8, u8)],
) {
  values: [Str] = ["2", "12", "1 2", "B", "Night", "Late night", "Express", "Ex"]
  picks = [first] + others[..min(others.size, 8)]
  meant = picks.map(((pick, _)) => values[Int(pick) % values.size])
  var text = "carton,glue,press,mold,shift"
  for at, value in meant {
    ways = written(value, factor)
    cell = ways[Int(picks[at].1) % ways.size]
    text.add("\n{at},{Factor.all.map(it => if it == factor { cell } else { "x" }).join(",")}")
  }

  names = sheet_csv.read(text).cartons.map(carton => condition_name(carton.condition(factor)))
  for at, name in names {
    for earlier in 0..at {
      expect (names[earlier] == name) == (meant[earlier] == meant[at])
    }
  }

  conditions = conditions_of(sheet_csv.read(text).cartons).filter(it => it.factor == factor)
  expect conditions.size == Set.of(meant).size
}

test "a cause's name has its twins, and says how a pair acts" {
  twins = inseparable(small_sheet())
  expect cause_name(:single(glue("C")), twins) == "Glue C / Mold z"
  expect cause_name(:together(glue("C"), shift("N")), twins) == "Glue C / Mold z with Shift N"
  expect cause_name(spell(glue("C"), 5, 6), twins)
    == "Glue C / Mold z from 2027-01-05 to 2027-01-06"
  expect cause_name(spell(none, 5, 5), twins) == "Every carton on 2027-01-05"
  expect cause_name(:either(glue("A"), press("3")), twins) == "Glue A and, separately, Press 3"
}

test "a twin is named with the rest, whichever of them is blamed" {
  twins = inseparable(sheet_of(["A1xD", "A1yD", "B2xN", "C3yN", "B3xN", "C2xN"]))
  expect cause_name(:single(shift("D")), twins) == "Shift D / Glue A / Press 1"
  expect inseparable_sentences(:either(mold("y"), press("1")), twins)
    == ["Press 1 and Glue A and Shift D are inseparable."]
}

test "each half of a pair gets a sentence, and each group of twins is listed once" {
  twins = inseparable(sheet_of(["A1xD", "A1yN", "B2xD", "C2zN", "B3zN", "C3xD"]))
  expect inseparable_sentences(:together(glue("A"), mold("x")), twins)
    == ["Glue A and Press 1 are inseparable.", "Mold x and Shift D are inseparable."]
  expect groups_of(twins) == [[glue("A"), press("1")], [mold("x"), shift("D")]]
}

// The ways to write a cause, worked out from the cartons and not from the twins.
fn spellings(cause: Cause, cartons: [Carton]) -> List<Text> {
  halves = cause.conditions().map(half => {
    alike = conditions_of(cartons).filter(other => cartons.all(it => it.has(other) == it.has(half)))
    alike.map(condition_name).join(" / ")
  })

  between = if cause is :together(_, _) { " with " } else { " and, separately, " }
  [halves.join(between), halves.reversed().join(between)]
}

test "each cause that a suspect stands for is shown exactly once" (
  first: Recipe,
  others: [Recipe],
) {
  cartons = sheet_from(first, others[..min(others.size, 5)])
  twins = inseparable(cartons)
  for suspect in line_up(cartons) {
    if suspect.cause.conditions().is_empty() { continue }
    shown = [cause_name(suspect.cause, twins)] + lookalike_names(suspect, twins)
    causes = [suspect.cause] + suspect.lookalikes.filter(cause => cause is not :everywhere)
    for cause in causes {
      expect shown.count(name => spellings(cause, cartons).has(name)) == 1
    }

    expect shown.all(name => causes.any(cause => spellings(cause, cartons).has(name)))
  }
}

test "lookalikes are named unless they only swap a twin" {
  cartons = sheet_of(["A1xD", "B1yN", "C2zD", "C2zN", "D3xN"])
  suspects = line_up(cartons)
  names = [press("1"), glue("C")].map(condition => {
    suspect =
      suspects.first_where(it => it.cause == :single(condition)) else panic("it's a suspect")
    lookalike_names(suspect, inseparable(cartons))
  })

  expect names == [["Glue A and, separately, Glue B / Mold y"], []]
}

test "a chance is never shown as impossible or certain" {
  expect [0.0, 0.004, 0.005, 0.376, 0.994, 0.996].map(percent)
    == ["<1%", "<1%", "1%", "38%", "99%", ">99%"]
}
