import test_tabs { BrowserTab, css }
import ../rules/session { graded }
import ./debrief { open_debrief }

with test_tabs

fn style_of(tab: BrowserTab, part: Str) -> Text {
  (tab.attribute(css(".column[aria-pressed=true] {part}"), "style") else "").replace(" ", "")
}

// The chart runs from +3 cents down to −1, so each cent is a quarter of it, and true is at 75%.
test "a note's bars run from true to its reference, and from there to its own error" {
  tab = open_debrief(graded([(:a3, :fork, 22), (:d4, :note(:a3), -4)]))
  expect tab.texts(css(".level")) == ["+3.0¢", "true", "−1.0¢"]
  expect style_of(tab, ".inherited") == "top:20%;height:55%;"
  expect style_of(tab, ".fresh") == "top:20%;height:65%;"
  expect style_of(tab, ".ending") == "top:85%;"
  expect tab.texts(css(".color-key .inherited")) == ["Inherited from its reference"]
  expect tab.texts(css(".color-key .fresh")) == ["New here"]

  tab.click("A3: 0.0¢ inherited, +2.2¢ new")
  expect style_of(tab, ".inherited") == "top:75%;height:0%;"
  expect tab.texts(css(".story h2")) == ["A3 ended 2.2¢ sharp"]
}

fn labels_overlap(tab: BrowserTab) -> Bool {
  boxes = tab.bounding_boxes(css(".level span, .cascade .name"))
  any at in 0..boxes.size { boxes[..at].any(other => other.overlaps(boxes[at])) }
}

test "no two labels overlap when one note is 25 cents sharp and none is flat" {
  tab = open_debrief(graded([(:a3, :fork, 250)]))
  expect not labels_overlap(tab)
}
