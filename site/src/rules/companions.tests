import ./examples { glue, mold, press, sheet_of, shift, small_sheet }

test "conditions that always occurred together are inseparable" {
  expect inseparable(small_sheet()) == [Twins { first: glue("C"), second: mold("z") }]
}

test "one carton is enough to separate two conditions, whichever of them it has" {
  expect inseparable(sheet_of(["A1xD", "A1yN", "A2xN", "B2yD", "B2xD"])).is_empty()
  expect inseparable(sheet_of(["A1xD", "A1yN", "B1xN", "B2yD", "B2xD"])).is_empty()
}

test "three conditions that always occurred together are reported two by two" {
  expect inseparable(sheet_of(["A1xD", "A1yD", "B2xN", "C3yN", "B3xN", "C2xN"])) == [
    Twins { first: glue("A"), second: press("1") },
    Twins { first: glue("A"), second: shift("D") },
    Twins { first: press("1"), second: shift("D") },
  ]
}

test "usual companions came apart only where a carton has just one of them" {
  cartons = small_sheet()
  pair = Companions { first: glue("A"), second: press("1"), shared: 3, total: 4 }
  expect usual_companions(cartons).first() == pair
  expect cartons.filter(carton => pair.came_apart_in(carton)).map(carton => carton.id) == ["4"]
}

test "companions share at least three in five of their cartons, and never all" {
  is_pair = List.filled_by(4, strays => {
    cartons = sheet_of(List.filled(3, "A1xD") + List.filled(strays, "A2xD"))
    usual_companions(cartons).any(it => it.first == glue("A") and it.second == press("1"))
  })

  expect is_pair == [false, true, true, false]
}
