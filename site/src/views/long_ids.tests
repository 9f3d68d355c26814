// Carton ids have to be shown whole, since they often differ only at the end.
import test_tabs { BrowserTab, css, wait }
import ../rules/evidence { Sample }
import ../rules/practice
import ../rules/sheet { Carton }
import ../steps { open_pasted }

with test_tabs

// The example sheet, with the last two digits of each id after `prefix`.
fn open_with_ids(prefix: Str) -> BrowserTab {
  var cartons = practice.cartons()
  for at in 0..cartons.size { cartons[at].id = "{prefix}{(at + 1).zero_pad(2)}" }
  open_pasted(cartons, [Sample { carton: cartons[5], tested: 5, peeled: 2 }])
}

fn row_heights(tab: BrowserTab) -> List<F64> {
  tab.bounding_boxes(css("td.carton-id"))[..10].map(box => box.height)
}

test "on a wide screen, a long id is whole and takes no more lines than a short one" {
  set_time_limit(120s)
  (prefix, screen) = (each("003401234500000000", "CTN-2027-00"), each("Report", "Sheet"))
  short = open_with_ids("")
  short.resize(1280, 900)
  short.click(screen)
  heights = row_heights(short)
  short.store(:local, "investigation", none)
  short.close()
  tab = open_with_ids(prefix)
  tab.resize(1280, 900)
  tab.click(screen)
  expect tab.texts(css("td.carton-id"))[..2] == ["{prefix}01", "{prefix}02"]
  expect not tab.overflows_horizontally(css("td.carton-id"))
  expect row_heights(tab) == heights
}

// Whether these are all within the window, and hold nothing that's wider than they are.
fn are_whole(tab: BrowserTab, selector: Str, width: Int) -> Bool {
  not tab.overflows_horizontally(css(selector))
    and tab.bounding_boxes(css(selector)).all(box => 0.0 <= box.x <= F64(width) - box.width)
}

test "an id of any length is whole on every screen, at any width and in print" {
  set_time_limit(120s)
  prefix = each("C-1", "003401234500000000", "CTN-2027-00", "箱".repeat(14), "W".repeat(120))
  tab = open_with_ids(prefix)
  tab.click("I can't get this carton")
  wait(1s)
  for (screen, ids) in [
    ("Interview", ".carton .id dd, #question h2, .latest p, .samples b, .skipped button"),
    ("Sheet", "td.carton-id"),
    ("Report", "td.carton-id"),
  ] {
    tab.click(screen)
    wait(1s)
    for (width, is_printing) in [
      (320, false), (390, false), (700, false), (700, true), (1280, false),
    ] {
      tab.resize(width, 900)
      tab.set_printing(is_printing)
      expect are_whole(tab, ids, width) and not tab.overflows_horizontally(css("html"))
    }
  }
}

test "where ids wrap, the hold list still scrolls to its other columns and its last row" {
  set_time_limit(120s)
  tab = open_with_ids("W".repeat(120))
  tab.resize(390, 800)
  tab.click("Report")
  expect tab.bounding_boxes(css("td.carton-id"))[0].width <= 390.0 / 2.0
  for _ in 0..20 { tab.scroll_by(css(".cartons"), 0.0, 1000.0) }
  (list, last) =
    (tab.bounding_box(css(".cartons")), tab.bounding_box(css("td", text: "{"W".repeat(120)}48")))
  expect list.y < last.y and last.y + last.height <= list.y + list.height + 1.0
}
