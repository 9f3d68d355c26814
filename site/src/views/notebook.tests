import test_tabs { css }
import ../steps { answer, asked_carton, open_three_cartons, text_of }

with test_tabs

test "a mistaken sample can be removed, and put back in its place" {
  tab = open_three_cartons()
  answer(tab, 0)
  answer(tab, 3)
  all = "2 2 of 5 peeled | 1 none of 5 peeled | 3 3 of 5 peeled"
  expect text_of(tab, ".samples li") == all
  tab.click("Remove sample 2")
  expect text_of(tab, ".samples li") == "2 2 of 5 peeled | 3 3 of 5 peeled"
  tab.click("Undo")
  tab.reload()
  expect text_of(tab, ".samples li") == all
}

test "removing a sample takes back what it did to the suspects" {
  tab = open_three_cartons()
  answer(tab, 0)
  tab.click("Remove sample 2")
  expect text_of(tab, ".suspects .chance") == "26% | 26% | 26% | 17% | 3%"
}

test "a double click removes just one sample" {
  tab = open_three_cartons()
  answer(tab, 0)
  tab.double_click("Remove sample 1")
  expect text_of(tab, ".samples li") == "1 none of 5 peeled"
}

test "a carton that was out of reach can be brought back" {
  tab = open_three_cartons()
  tab.click("I can't get this carton")
  tab.click("Bring back 1")
  expect asked_carton(tab) == "1" and tab.count(css(".skipped")) == 0
}

// A clean sample costs 15 points and not 35, so the odds are 1, 0.47, 0.35, 0.35, 0.125 and crumbs.
test "where peeling is rare, more pairs are asked for and a clean sample counts for less" {
  tab = open_three_cartons()
  answer(tab, 0)
  tab.type(css(".severity select"), "about 20% of pairs to peel")
  expect text_of(tab, "output") == "10 pairs"
  expect text_of(tab, ".suspects .chance") == "43% | 20% | 15% | 15% | 5%"
}
