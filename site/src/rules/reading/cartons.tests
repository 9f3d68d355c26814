import ../sheet_csv { read }
import ./cells { headings, refusal, unknown_advice }

test "results on the sheet become samples" {
  rows = "1,A,1,x,D,5,2\n2,A,1,x,D,4,0\n3,A,1,x,D,,3\n4,A,1,x,D,,\n5,A,1,x,D,,0\n6,A,1,x,D,0,0\n7,A,1,x,D,0,"
  expect read(headings + rows).samples.map(it => (it.carton.id, it.peeled, it.tested))
    == [("1", 2, some(5)), ("2", 0, some(4)), ("3", 3, none)]
}

test "a row that's wrong is refused, with its line" {
  rows: List<(Str, Text)> = [
    ("c1,B,2,y,N", "repeats carton c1."),
    (",B,2,y,N", "has no carton."),
    ("C2,B,,y,N", "has no press. {unknown_advice}"),
    ("C2,B,2,y", "has no shift. {unknown_advice}"),
    ("C2,B,2,y,N,5,0,7", "has more cells than there are headings."),
    ("C2,B,2,y,N,2,3", "has more pairs peeled than tested."),
    ("C2,B,2,y,N,5,", "says that pairs were tested, but not how many peeled."),
    ("C2,B,2,y,N,5,-1", "has “-1” for peeled, which should be a number of pairs from 0 to 999."),
    ("C2,B,2,y,N,all,1", "has “all” for tested, which should be a number of pairs from 0 to 999."),
  ]

  for (row, reason) in rows {
    expect refusal("{headings}C1,A,1,x,D\n\n{row}") == "Line 4 {reason}"
  }
}
