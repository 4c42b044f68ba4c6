import test_tabs { BrowserTab, css }
import ../browsing { open_debrief }
import ../rules/samples { octave_with }

with test_tabs

// The pair's name, both figures and the trace.
fn expect_beats_in_window(tab: BrowserTab, width: Int, height: Int) {
  for part in ["h2", ".aim", ".rate", ".trace"] {
    box = tab.bounding_box(css(".scope {part}"))
    expect 0.0 <= box.y and box.y + box.height <= F64(height)
    expect 0.0 <= box.x and box.x + box.width <= F64(width)
  }
}

test "Listen opens the bench with the beats in the window" {
  set_time_limit(120s)
  (width, height) = each((360, 740), (1280, 720))
  tab = open_debrief(octave_with([(:c4, 15)]))
  tab.resize(width, height)
  for (name, aim, rate) in [
    ("C4 with E4", "9.75 wide", "8.61 wide"),
    ("C4 with F4", "0.87 wide", "0.04 narrow"),
  ] {
    tab.click("Debrief")
    tab.click("Listen to {name}")
    expect tab.texts(css(".scope h2, .scope dd")) == [name, aim, rate]
    expect_beats_in_window(tab, width, height)
  }
}

// With the outer strings open the figures are at their longest, and a phone on its side has a
// window that's shorter than their panel.
test "every Listen shows its pair's beats, in a window of any shape" {
  set_time_limit(120s)
  (width, height) = each((320, 568), (740, 360), (900, 500), (1280, 500), (1920, 1080))
  var session = octave_with([(:c4, 15), (:f4, -250)])
  session.set_strip(false)
  tab = open_debrief(session)
  tab.resize(width, height)
  names = tab.texts(css(".seams b, .thirds b"))
  expect names.size == 12 and tab.count(css("button", text: "Listen")) == 12
  for name in names {
    tab.click("Listen to {name}")
    expect tab.texts(css(".scope h2")) == [name]
    expect_beats_in_window(tab, width, height)
    tab.click("Debrief")
  }
}
