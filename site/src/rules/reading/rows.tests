import ../sheet_csv { read }
import ./cells { headings, refusal }

test "cells from a spreadsheet are read, without their spaces or empty rows" {
  reading =
    read("carton\tglue\tpress\tmold\tshift\n1\t G1 \t1\tx\tNight\n\t\t\t\t\n2\tg1\t1\tx\tnight")
  expect reading.cartons.map(it => "{it.id} {it.glue} {it.shift}") == ["1 G1 Night", "2 G1 Night"]
}

test "a sheet needs its headings and a carton" {
  expect refusal("") == "The sheet is empty."
  expect refusal(headings) == "There are no cartons under the headings."
  expect refusal("carton,glue,press,shift\n1,A,1,D").starts_with("There's no “mold” column.")
}
