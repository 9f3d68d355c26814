// What the page makes of samples in which very few pairs peeled.
import test_tabs { BrowserTab, css }
import ../rules/evidence { PairCount, Sample }
import ../rules/examples { example_sample, sheet_of }
import ../rules/investigation { Investigation }
import ../rules/practice
import ../steps { asked_carton, bad_glue_ids, open_pasted, open_saved, play, text_of }

with test_tabs

fn open_example(samples: [Sample]) -> BrowserTab { open_pasted(practice.cartons(), samples) }

test "one pair in a hundred from each sound carton doesn't hide a bad glue" {
  tab = open_example(practice.cartons().map(carton => {
    Sample { carton, tested: 100, peeled: if carton.glue == "G-212" { 40 } else { 1 } }
  }))

  expect tab.texts(css(".suspects .cause"))[..2] == ["Glue G-212", "Something in every carton"]
  expect tab.texts(css(".suspects .chance"))[..2] == ["35%", "35%"]
  expect text_of(tab, ".totals dd") == "48 | 23 of 191 | 48 of 48" and asked_carton(tab) == "C-126"
  expect text_of(tab, ".latest")
    == "Latest, carton C-148: 1 of 100 peeled. So few count neither way."
  expect text_of(tab, ".in-common") == "The 48 failed cartons have nothing in common on the sheet."
  expect tab.count(css(".column[data-outcome=failed]")) == 12
  expect tab.count(css(".column[data-outcome=trace]")) == 36
  tab.click("Report")
  expect text_of(tab, ".summary").starts_with("Its chance is 35%, level with 1 other.")
  expect text_of(tab, ".figure") == "480 of 1200 peeled | 36 of 3600 peeled"
}

test "a trace changes no question and no chance, but its carton is held" {
  set_time_limit(120s)
  trace = each(example_sample(101, 1, of: 20), example_sample(101, 5, of: 100))
  plain = open_example([example_sample(106, 2)])
  questions = play(plain, bad_glue_ids())
  plain.store(:local, "investigation", none)
  plain.close()
  tab = open_example([trace, example_sample(106, 2)])
  expect play(tab, bad_glue_ids()) == questions
  expect text_of(tab, ".verdict h2") == "Glue G-212" and text_of(tab, ".suspects .chance") == "99%"
  tab.click("See the hold list")
  expect tab.texts(css("td.carton-id")) == [Text("C-101")] + bad_glue_ids()
  expect tab.texts(css("td.reason"))[0] == "Failed its test"
}

test "one pair in nineteen isn't a trace" {
  tab = open_example([example_sample(101, 1, of: 19), example_sample(106, 2)])
  expect text_of(tab, ".suspects li:first-child .cause") == "Something in every carton"
  expect text_of(tab, ".suspects li:first-child .chance") == "17%"
  expect text_of(tab, ".totals dd") == "2 | 106 of 191 | 48 of 48" and asked_carton(tab) == "C-115"
}

test "traces alone support no explanation, and the page doesn't deny that they peeled" {
  tab = open_example([example_sample(101, 0), example_sample(106, 2, of: 50)][each(0, 1)..])
  expect text_of(tab, ".in-common").starts_with("The failed carton had Glue G-212")
  tab.click("Report")
  expect text_of(tab, ".verdict .eyebrow") == "Too few have peeled"
  expect text_of(tab, ".verdict h2") == "No explanation is supported"
  expect text_of(tab, ".summary")
    == "No sample has had more than 1 pair in 20 peel, and so few count neither way. The page assumes that soles are peeling somewhere, and so still holds what its suspects touch, and each carton that failed."
  expect tab.count(css(".contrast, .caveat")) == 0
}

test "a trace in a saved investigation puts a released carton back on hold, and moves nothing else" {
  cartons = sheet_of(["A1xD", "B1xD", "B1xD"])
  samples = List.filled_by(9, at => {
    Sample { carton: cartons[at % 3], tested: 5, peeled: if at % 3 == 0 { 3 } else { 0 } }
  })

  trace = Sample { carton: cartons[2], tested: 40, peeled: 2 }
  tab = open_saved(Investigation(1, "Week 12", cartons, samples + [trace]))
  expect text_of(tab, ".latest")
    == "Latest, carton 3: 2 of 40 peeled. So few count neither way. 1 carton went back on hold."
  expect text_of(tab, ".suspects .cause") == "Glue A" and text_of(tab, ".stamp") == "Hold 2 of 3"
  expect text_of(tab, ".figure") == "9 of 15 peeled | 2 of 70 peeled"
  expect tab.texts(css(".samples .failed")).last() == "3 2 of 40 peeled"
}

// Each carton's samples would add up to at most 1 pair in 20.
test "a carton has the quieter mark just if its only failures are traces" {
  cartons = sheet_of(["A1xD", "B1xD", "C1xD"])
  results: List<(Int, PairCount, Int)> = [
    (0, 20, 1), (0, 5, 0), (1, 100, 1), (1, 5, 1), (2, 100, 0), (2, 19, 1),
  ]
  samples = results.map(((at, tested, peeled)) => Sample { carton: cartons[at], tested, peeled })
  tab = open_saved(Investigation(1, "Week 12", cartons, samples))
  expect [1, 2, 3].map(at => tab.attribute(css(".column:nth-child({at})"), "data-outcome") else "")
    == ["trace", "failed", "failed"]
  expect text_of(tab, ".legend [data-outcome=trace]") == "Only a trace, at most 1 pair in 20"
}
