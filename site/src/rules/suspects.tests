import ./examples { Recipe, glue, mold, press, sheet_from, sheet_of, shift, small_sheet }

fn suspect_for(cause: Cause, cartons: [Carton]) -> Suspect? {
  line_up(cartons).first_where(suspect => suspect.includes(cause))
}

test "each kind of cause touches its own cartons" {
  causes: List<Cause> = [
    :single(glue("A")),
    :together(glue("A"), shift("N")),
    :either(glue("B"), press("3")),
    :everywhere,
    :off_sheet,
  ]

  touched = causes.map(cause => small_sheet().filter(it => cause.touches(it)).map(it => it.id))
  expect touched.map(ids => ids.join("")) == ["1234", "23", "568", "12345678", "12345678"]
}

test "inseparable conditions are one suspect, and mere companions are two" {
  expect suspect_for(:single(mold("z")), small_sheet())
    == Suspect { cause: :single(glue("C")), lookalikes: [:single(mold("z"))] }
  expect suspect_for(:single(press("1")), small_sheet())?.cause == Cause.single(press("1"))
}

test "a pair that's no different from one of its halves is left out" {
  expect suspect_for(:together(glue("A"), press("1")), small_sheet()) is none
  expect suspect_for(:either(glue("A"), press("1")), small_sheet()) is none
  expect suspect_for(:together(glue("A"), press("2")), small_sheet()) is not none
}

test "a fault in every carton is one suspect with the conditions that they all had, if any" {
  expect suspect_for(:everywhere, sheet_of(["A1xD", "B2xD"]))
    == Suspect { cause: :single(mold("x")), lookalikes: [:single(shift("D")), :everywhere] }
  expect suspect_for(:everywhere, small_sheet()) == Suspect { cause: :everywhere }
}

test "some suspect stands for each pair that touches a carton" (first: Recipe, others: [Recipe]) {
  cartons = sheet_from(first, others)
  known = line_up(cartons)
    .filter(suspect => suspect.cause is not :off_sheet)
    .map(suspect => footprint(suspect.cause, cartons))
  for a in conditions_of(cartons) {
    for b in conditions_of(cartons) {
      meeting = cartons.map(carton => carton.has(a) and carton.has(b))
      expect known.has(meeting) == meeting.has(true)
      expect known.has(cartons.map(carton => carton.has(a) or carton.has(b)))
    }
  }
}
