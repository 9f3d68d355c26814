// What the page makes of peeled pairs that have no number tested.
import test_tabs { css }
import ../rules/examples { example_sample }
import ../rules/practice
import ../steps {
  answer, asked_carton, bad_glue_ids, finish_adding, offer_cartons, open_cells, open_pasted,
  open_stored, paste_cells, play, text_of,
}

with test_tabs

const strays: List<Text> = ["C-101", "C-111", "C-124", "C-143"]

// The bad glue has 36 of the 40 peeled pairs.
fn example_cells(tested: Int? = none) -> Text {
  lines = practice.sheet_text.lines()
  rows = lines[1..].map(line => {
    peeled = if line.contains("G-212") { 3 } else if strays.has(line.cut(',').0) { 1 } else { 0 }
    "{line},{peeled}{tested.map(it => ",{it}") else ""}"
  })

  "{lines[0]},peeled{if tested is none { "" } else { ",tested" }}\n{rows.join("\n")}"
}

test "a few stray returns don't hide a bad glue" {
  set_time_limit(120s)
  tab = open_cells(example_cells())
  for _ in 0..2 {
    expect text_of(tab, ".totals dd") == "16 | 191 of 191 | 48 of 48"
    expect asked_carton(tab) == "C-113" and tab.count(css(".only-returns")) == 1
    tab.reload()
  }

  expect play(tab, bad_glue_ids()).size == 13
  for _ in 0..2 {
    expect text_of(tab, ".verdict h2") == "Glue G-212"
    expect text_of(tab, ".suspects .chance") == "99%"
    expect text_of(tab, ".figure") == "6 of 30 peeled | none of 100 peeled"
    expect text_of(tab, ".returned") == "36 returned | 4 returned"
    expect tab.count(css(".only-returns")) == 0
    tab.click("See the hold list")
    expect tab.texts(css("td.carton-id")) == (bad_glue_ids() + strays).sorted()
    tab.reload()
  }
}

test "the same numbers are weighed if they have a number tested" {
  tab = open_cells(example_cells(tested: 10))
  expect text_of(tab, ".verdict h2") == "Glue G-212" and text_of(tab, ".suspects .chance") == ">99%"
  expect text_of(tab, ".stamp") == "Hold 16 of 48"
  expect text_of(tab, ".figure") == "36 of 120 peeled | 4 of 360 peeled"
  expect tab.count(css(".returned")) == 0
}

test "added cartons with returns are held, and leave the verdict as it was" {
  set_time_limit(120s)
  tab = open_pasted(practice.cartons(), [example_sample(106, 2)])
  expect play(tab, bad_glue_ids()).size == 13
  offer_cartons(
    tab,
    "carton,glue,press,mold,shift,peeled\nC-149,G-211,1,M1,Day,2\nC-150,G-213,3,M3,Day,4",
  )
  expect text_of(tab, ".outcome")
    .starts_with("Found 2 cartons and 2 results. 2 results are returns")
  expect finish_adding(tab) == "Added 2 cartons, and 2 of them are held."
  expect text_of(tab, ".suspects .cause") == "Glue G-212"
  expect text_of(tab, ".suspects .chance") == "99%" and text_of(tab, ".stamp") == "Hold 14 of 50"
  expect text_of(tab, ".returned") == "none returned | 6 returned"
}

const three_cartons = "carton,glue,press,mold,shift,peeled\n1,A,1,x,D,3\n2,A,2,x,D,0\n3,B,2,x,D,1"

test "she's told how many results are returns before she starts" {
  tab = paste_cells(example_cells())
  expect text_of(tab, ".outcome")
    == "Found 48 cartons, 16 conditions and 16 results. 16 results are returns, with no number tested. They hold their cartons, but don't steer the questions."
  tab.type(
    css("textarea"),
    "carton,glue,press,mold,shift,tested,peeled\n1,A,1,x,D,3,3\n2,A,1,x,D,,3",
  )
  expect text_of(tab, ".outcome")
    == "Found 2 cartons, 4 conditions and 2 results. 1 result is a return, with no number tested. It holds its carton, but doesn't steer the questions."
}

test "returns alone support no explanation, with or without traces and clean samples" {
  others = each("", "\n4,B,1,x,D,0,5\n5,B,1,x,D,1,20")
  tab = open_cells(three_cartons.replace("peeled", "peeled,tested") + others)
  advice = text_of(tab, ".only-returns")
  tab.click("Report")
  expect text_of(tab, ".verdict .eyebrow") == "Returns aren't enough"
  expect text_of(tab, ".verdict h2") == "No explanation is supported"
  expect text_of(tab, ".summary")
    == "{advice} The page assumes that soles are peeling somewhere, and so still holds what its suspects touch, and each carton that failed."
  expect advice.starts_with(
    "Returns alone support no explanation, since they don't say how many pairs were sound. Try testing the cartons that they came from"
  )
  expect tab.count(css(".contrast, .caveat")) == 0
}

test "returned pairs are never shown as tested, even once their carton has been" {
  set_time_limit(120s)
  tab = open_cells(three_cartons)
  expect text_of(tab, ".latest") == "Latest, carton 3: 1 returned. Returns count neither way."
  expect text_of(tab, ".in-common") == "The 2 failed cartons share Mold x and Shift D."
  expect tab.count(css(".column[data-outcome=returned]")) == 2
  tab.click("1: 3 returned, held")
  expect text_of(tab, ".question h2") == "Test a few pairs from carton 1"
  answer(tab, 0)
  tab.click("1: none of 10 peeled, 3 returned, held")
  expect text_of(tab, ".question h2") == "Test a few more pairs from carton 1"
  tab.click("3: 1 returned, held")
  answer(tab, 2)
  expect text_of(tab, ".samples li")
    == "1 3 returned | 3 1 returned | 1 none of 10 peeled | 3 2 of 10 peeled"
  tab.click("Report")
  tab.click("Download")
  rows = tab.downloads()[0].body.utf8_lossy().lines()
  expect rows[1] == `1,A,1,x,D,"none of 10 peeled, 3 returned",Pairs were returned`
  expect rows[3] == `3,B,2,x,D,"2 of 10 peeled, 1 returned",Failed its test`
}

// An earlier page saved 3 returns like this.
const earlier_save = `{"current":{"id":1,"title":"Week 9","cartons":[{"id":"1","glue":"A","press":"1","mold":"x","shift":"D"},{"id":"2","glue":"B","press":"1","mold":"x","shift":"D"}],"samples":[{"carton":{"id":"1","glue":"A","press":"1","mold":"x","shift":"D"},"tested":3,"peeled":3}],"out_of_reach":[],"severity":"occasional"}}`

// The odds are glue A 1, every carton 1, off the sheet 0.66 and glue B 0.008.
test "a sample that's already saved keeps its weight" {
  tab = open_stored(earlier_save)
  expect text_of(tab, ".samples li") == "1 3 of 3 peeled"
  expect text_of(tab, ".suspects .chance") == "37% | 37% | 25% | <1%"
}
