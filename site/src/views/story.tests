import test_tabs { BrowserTab, css }
import ../browsing { open_debrief }
import ../rules/samples { octave_with }

with test_tabs

// The story follows E4, whose chain is the longest.
fn open_long_story(width: Int) -> BrowserTab {
  tab = open_debrief(octave_with([(:e4, 250)]))
  tab.resize(width, 740)
  tab
}

fn is_inside_padding(tab: BrowserTab, selector: Str) -> Bool {
  inside = tab.bounding_box(css(".story h2"))
  boxes = tab.bounding_boxes(css(selector))
  boxes.all(box => box.x >= inside.x and box.x + box.width <= inside.x + inside.width)
}

test "the arrows of a chain that wraps stay inside the panel's padding" {
  tab = open_long_story(360)
  expect tab.count(css(".story .then")) == 12
  expect is_inside_padding(tab, ".story .then")
}

test "wherever the chain wraps, all of it stays inside the panel's padding" {
  tab = open_long_story(1280)
  for width in 320..=1280 by 80 {
    tab.resize(width, 740)
    expect is_inside_padding(tab, ".links *")
  }
}
