import ./rules/companions { inseparable }
import ./rules/examples { glue, mold, press, sheet_of, shift, small_sheet }
import ./rules/suspects { line_up }

test "a condition's name says its factor once" {
  conditions = [
    press("2"), press("Press 2"), shift("Night"), shift("B"), shift("06-14"), mold("M1"),
  ]
  expect conditions.map(condition_name)
    == ["Press 2", "Press 2", "Night shift", "Shift B", "Shift 06-14", "Mold M1"]
}

test "a cause's name has its twins, and says how a pair acts" {
  twins = inseparable(small_sheet())
  expect cause_name(:single(glue("C")), twins) == "Glue C / Mold z"
  expect cause_name(:together(glue("C"), shift("N")), twins) == "Glue C / Mold z with Shift N"
  expect cause_name(:either(glue("A"), press("3")), twins) == "Glue A and, separately, Press 3"
}

test "lookalikes are named unless they only swap a twin" {
  sheet = sheet_of(["A1xD", "B1yN", "C2zD", "C2zN", "D3xN"])
  suspects = line_up(sheet)
  names = [press("1"), glue("C")].map(condition => {
    suspect =
      suspects.first_where(it => it.cause == :single(condition)) else panic("it's a suspect")
    lookalike_names(suspect, inseparable(sheet))
  })

  expect names == [["Glue A and, separately, Glue B / Mold y"], []]
}

test "a chance is never shown as impossible or certain" {
  expect [0.0, 0.004, 0.005, 0.376, 0.994, 0.996].map(percent)
    == ["<1%", "<1%", "1%", "38%", "99%", ">99%"]
}
