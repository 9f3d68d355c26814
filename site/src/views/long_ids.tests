// Carton ids have to be shown whole, since they often differ only at the end.
import test_tabs { BrowserTab, css }
import ../rules/evidence { Sample }
import ../rules/practice
import ../rules/sheet { Carton }
import ../steps { open_pasted }

with test_tabs

// The example sheet, with the last two digits of each id after `prefix`.
fn open_with_ids(prefix: Str) -> BrowserTab {
  var cartons = practice.cartons()
  for at in 0..cartons.size { cartons[at].id = "{prefix}{(at + 1).zero_pad(2)}" }
  open_pasted(cartons, [Sample { carton: cartons[5], tested: 5, peeled: 2 }])
}

fn row_heights(tab: BrowserTab) -> List<F64> {
  tab.bounding_boxes(css("td.carton-id"))[..10].map(box => box.height)
}

test "on a wide screen, a long id is whole and takes no more lines than a short one" {
  set_time_limit(120s)
  (prefix, screen) = (each("003401234500000000", "CTN-2027-00"), each("Report", "Sheet"))
  short = open_with_ids("")
  short.resize(1280, 900)
  short.click(screen)
  heights = row_heights(short)
  short.store(:local, "investigation", none)
  short.close()
  tab = open_with_ids(prefix)
  tab.resize(1280, 900)
  tab.click(screen)
  expect tab.texts(css("td.carton-id"))[..2] == ["{prefix}01", "{prefix}02"]
  expect not tab.overflows_horizontally(css("td.carton-id"))
  expect row_heights(tab) == heights
}
