// That the buttons and the panels fit on the screen.
import test_tabs { BrowserTab, css, wait }
import ../rules/calendar
import ../viewer { desktop, open_valley, open_valley_at, point_at }

with test_tabs

fn expect_buttons_in_reach(tab: BrowserTab, width: Int, height: Int) {
  boxes = tab.bounding_boxes(css(".tools button"))
  expect boxes.size == 12
  for k, box in boxes {
    expect box.x >= 0.0 and box.x + box.width <= F64(width)
    expect box.y >= 0.0 and box.y + box.height <= F64(height)
    expect not boxes[..k].any(other => other.overlaps(box))
  }
}

test "on phones and a tablet, held either way, Help and New valley can be tapped" {
  set_time_limit(10m)
  tab = open_valley(size: (390, 800), has_touch: true, is_paused: true)
  for (width, height) in [
    (390, 800), (844, 390), (852, 393), (915, 412), (932, 430), (834, 1194), (320, 568), (568, 320),
  ] {
    tab.resize(width, height)
    expect_buttons_in_reach(tab, width, height)
    tab.tap("Help")
    expect tab.is_visible("How to keep an orchard")
    tab.tap("Back to the valley")
    wait(1s)  // Any sooner, and a tap in the same place would be taken for a double tap.
    tab.tap("New valley")
    expect tab.is_visible("Move to a new valley?")
    tab.tap("Cancel")
    wait(1s)
  }
}

// The style sheet's layouts change at round numbers, so it tries those and a pixel more.
test "at any size from 320 by 568 up, each button is in reach, fits its label and fits a finger" {
  set_time_limit(20m)
  tab = open_valley(size: desktop, has_touch: each(true, false), is_paused: true)
  for round in 320..=1600 by 20 {
    for (width, height) in [(round, 568), (round + 1, if round < 568 { 900 } else { 320 })] {
      tab.resize(width, height)
      expect_buttons_in_reach(tab, width, height)

      labels = tab.bounding_boxes(css(".tools button span"))
      for k, box in tab.bounding_boxes(css(".tools button")) {
        expect box.width >= 44.0 and box.height >= 44.0
        label = labels.get(k) else continue
        expect label.width <= box.width and label.y + label.height <= box.y + box.height
      }
    }
  }
}

test "on a small phone, a windy morning's panels are all clear of each other, and the help fits" {
  set_time_limit(10m)
  tab = open_valley_at(calendar.day_length - 900, year: 2)
  (width, height, peach) = each((360, 640, (280.0, 465.0)), (740, 360, (520.0, 255.0)))
  tab.resize(width, height)
  wait(200ms)
  tab.click("Shelter")
  tab.click("Apple")  // This has the longest hint.
  point_at(tab, peach)
  expect tab.count(css(".legend, .report, .crop")) == 3

  boxes = tab.bounding_boxes(css(".almanac, .ledger, .probe, .hint, .tools button"))
  for k, box in boxes {
    expect box.x >= 0.0 and box.x + box.width <= F64(width) and box.y + box.height <= F64(height)
    expect not boxes[..k].any(other => other.overlaps(box))
  }

  tab.click("Help")
  expect tab.bounding_box(css(".help h2")).y > 0.0
  expect tab.has_text(css(".help"), "gives no shelter until next spring")
  expect tab.has_text(css(".shortcuts"), "Shelter") and not tab.overflows_horizontally(css(".help"))
  tab.click("Back to the valley")
  expect tab.count(css(".help")) == 0
}
