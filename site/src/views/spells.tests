// Whole interviews on dated sheets, and what the page says of a spell.
import test_tabs { BrowserTab, css }
import ../rules/evidence { Sample }
import ../rules/examples { dated_sample, glue, press, sheet_of, spell, with_days }
import ../rules/practice { dated_cartons }
import ../rules/suspects { Cause }
import ../steps {
  answer, asked_carton, ids_touched, leaders, open_case, open_cells, open_pasted, play,
  play_to_the_end, text_of,
}

with test_tabs

fn open_dated(samples: [Sample]) -> BrowserTab { open_pasted(dated_cartons(), samples) }

const either_side = "Dates can't show the hour at which a fault began or ended, so cartons from the days on either side may be partly affected."

test "a press that ran cold for two days is found, and just those cartons are held" {
  set_time_limit(120s)
  tab = open_dated([dated_sample(113, 2), dated_sample(133, 2)])
  expect leaders(tab, 3) == ["Press 1: 17%", "Mold M2: 17%", "Something in every carton: 17%"]
  expect text_of(tab, ".totals dd") == "2 | 121 of 306 | 48 of 48" and asked_carton(tab) == "C-106"
  expect play(tab, ids_touched(spell(press("1"), 5, 6), dated_cartons())).size == 10
  for _ in 0..2 {
    expect text_of(tab, ".verdict h2") == "Press 1 from 2027-01-05 to 2027-01-06"
    expect text_of(tab, ".summary").starts_with("Its chance is 93%")
    expect text_of(tab, ".caveat") == either_side
    tab.click("See the hold list")
    expect text_of(tab, "td.carton-id") == "C-113 | C-117 | C-121 | C-125 | C-129 | C-133"
    dates = List.filled(3, Text("2027-01-05")) + List.filled(3, Text("2027-01-06"))
    expect tab.texts(css(".holds td:nth-child(6)")) == dates
    tab.click("Download")
    file = tab.downloads().last()?.body.utf8_lossy().lines() else []
    expect file[0] == "carton,glue,press,mold,shift,date,result,reason"
    expect file[1] == "C-113,G-211,1,M2,Day,2027-01-05,2 of 5 peeled,Failed its test"
    expect file[1..].map(line => Text(line.split(',').list()[5])) == dates
    tab.reload()
  }
}

test "a practice case has that sheet, those complaints and that cause" {
  set_time_limit(120s)
  tab = open_case("Only some days")
  expect text_of(tab, ".latest b") == "Customers have sent back pairs from two cartons."
  expect text_of(tab, ".samples .failed") == "C-113 2 of 5 peeled | C-133 2 of 5 peeled"
  play_to_the_end(tab)
  tab.reload()
  expect text_of(tab, ".verdict h2") == "Press 1 from 2027-01-05 to 2027-01-06"
  expect text_of(tab, ".reveal")
    == "The cause planted in this practice case was Press 1 from 2027-01-05 to 2027-01-06. Your hold list has 6 of its 6 cartons."
}

test "two damp days at the end of the sheet are found" {
  set_time_limit(120s)
  tab = open_dated([dated_sample(125, 2)])
  expect play(tab, ids_touched(spell(none, 6, 7), dated_cartons())).size == 9
  expect text_of(tab, ".verdict h2") == "Every carton from 2027-01-06 to 2027-01-07"
  expect text_of(tab, ".summary").starts_with("Its chance is 97%")
  expect tab.texts(css(".caveat")) == [
    "The fault may still be going on, since 2027-01-07 is the last date on the sheet.",
    either_side,
  ]
  tab.click("See the hold list")
  expect tab.texts(css("td.carton-id")) == List.filled_by(24, at => "C-{125 + at}")
}

test "a glue that's bad on every day is still found, with no warning about dates" {
  set_time_limit(120s)
  tab = open_dated([dated_sample(106, 2)])
  expect asked_carton(tab) == "C-142"
  expect play(tab, ids_touched(:single(glue("G-212")), dated_cartons())).size == 14
  expect leaders(tab, 1) == ["Glue G-212: 99%"] and text_of(tab, ".stamp") == "Hold 12 of 48"
  expect tab.count(css(".caveat")) == 0
}

test "a spell starts level with two separate faults, whatever the order of the rows" {
  set_time_limit(120s)
  samples = [113, 121, 133].map(it => dated_sample(it, 3, of: 10))
    + [109, 137].map(it => dated_sample(it, 0, of: 10))
  traces = [dated_sample(101, 1, of: 20)][each(0, 1)..]
  tab = open_pasted(each(dated_cartons(), dated_cartons().reversed()), samples + traces)
  expect tab.count(css(`.column[data-outcome=trace][aria-label^="C-101"]`)) == traces.size
  expect tab.texts(css(".day time"))[0] == "2027-01-04"
  expect tab.texts(css(".totals dd"))[1] == "48 of 306"
  expect leaders(tab, 3) == [
    "Glue G-213 and, separately, Mold M2: 19%",
    "Every carton from 2027-01-05 to 2027-01-06: 19%",
    "Press 1 from 2027-01-05 to 2027-01-06: 19%",
  ]
}

test "a glue that had two days to itself names the suspect, and shares it with those days" {
  tab = open_cells("""
    carton,glue,press,mold,shift,date,tested,peeled
    1,A,1,x,D,2027-01-29,10,0
    2,A,2,y,N,2027-01-29,10,0
    3,B,1,y,N,2027-02-01,10,4
    4,B,2,x,D,2027-02-01,10,4
    5,B,1,y,D,2027-02-02,10,4
    6,B,2,x,N,2027-02-02,10,4
    7,C,1,x,N,2027-02-03,10,0
    8,C,2,y,D,2027-02-03,10,0
    """)
  expect text_of(tab, ".totals dd") == "8 | 1 of 82 | 4 of 8" and leaders(tab, 1) == ["Glue B: 99%"]
  expect text_of(tab, ".caveat")
    == "It's inseparable from whatever touches the same cartons: Every carton from 2027-02-01 to 2027-02-02."
  expect tab.texts(css(".names span"))[1] == "Glue B"
  expect text_of(tab, ".chances span:nth-of-type(2) em") == "shared"
}

// Opens the dated example's report, with every carton tested and just the cause's having peeled.
fn report_on(cause: Cause) -> BrowserTab {
  tab = open_dated(dated_cartons().map(carton => {
    Sample { carton, tested: 10, peeled: if cause.touches(carton) { 4 } else { 0 } }
  }))

  tab.click("Report")
  tab
}

// Glue G-213 ran on January 5 and 6, and the sheet runs from the 4th to the 7th.
test "a spell's warnings go by the dates on which its own condition ran" {
  set_time_limit(120s)
  (cause, name, warning) = each(
    (
      spell(none, 4, 4),
      "Every carton on 2027-01-04",
      "have begun earlier, since 2027-01-04 is the first date on the sheet",
    ),
    (
      spell(glue("G-213"), 5, 5),
      "Glue G-213 on 2027-01-05",
      "have begun earlier, since 2027-01-05 is the first date on which the sheet has Glue G-213",
    ),
    (
      spell(glue("G-213"), 6, 6),
      "Glue G-213 on 2027-01-06",
      "still be going on, since 2027-01-06 is the last date on which the sheet has Glue G-213",
    ),
  )
  tab = report_on(cause)
  expect text_of(tab, ".verdict h2") == name
  expect tab.texts(css(".caveat")) == ["The fault may {warning}.", either_side]
}

test "a spell that's inseparable from the leading one can be the reason for a warning" {
  cartons =
    with_days(sheet_of(["A1xD", "A2yN", "A1yD", "A2xN", "B1xN", "B2yD"]), 1, [1, 2, 2, 3, 3])
  tab = open_pasted(cartons, cartons.map(carton => {
    Sample { carton, tested: 10, peeled: if carton.date?.day == 2 { 4 } else { 0 } }
  }))

  tab.click("Report")
  expect text_of(tab, ".verdict h2") == "Every carton on 2027-01-02"
  expect tab.texts(css(".caveat")) == [
    "The fault may still be going on, since 2027-01-02 is the last date on which the sheet has Glue A.",
    either_side,
    "It's inseparable from whatever touches the same cartons: Glue A on 2027-01-02.",
  ]
}

test "something off the sheet doesn't claim the best fit when a spell of every carton fits better" {
  cartons = with_days(sheet_of(["A1xD", "A1xD", "B2yN", "B2yN"]), 4, [5, 5, 4])
  tab = open_pasted(cartons, List.filled_by(3, at => {
    Sample { carton: cartons[at], tested: 10, peeled: if at == 0 { 0 } else { 4 } }
  }))

  tab.click("Report")
  expect text_of(tab, ".verdict h2") == "Something not on the sheet"
  expect text_of(tab, ".caveat")
    == "It leads only because it starts ahead. Every carton on 2027-01-05 fits the samples at least as well."
}

test "a month of a thousand cartons can be opened, tested and reported on" {
  set_time_limit(120s)
  rows = List.filled_by(1000, n => {
    conditions = "G{n / 100},{n % 8},M{n % 23},{["A", "B", "C"][n / 11 % 3]}"
    "C{n},{conditions},2027-01-{(n / 33 + 1).zero_pad(2)},{if n == 500 { "5,2" } else { "," }}"
  })

  expect rows[500] == "C500,G5,4,M17,A,2027-01-16,5,2"
  tab = open_cells("carton,glue,press,mold,shift,date,tested,peeled\n{rows.join("\n")}")
  expect text_of(tab, ".totals dd") == "1 | 18339 of 18339 | 1000 of 1000"
  expect asked_carton(tab) == "C628"
  answer(tab, 0)
  tab.click("Report")
  expect text_of(tab, ".holds h2") == "Hold 1,000 cartons"
}
