import test_tabs { BrowserTab, css }
import ../browsing { open_debrief, style_of }
import ../rules/overtones { Pitch }
import ../rules/samples { graded, octave_with, repeating }

with test_tabs

fn chosen_bar(tab: BrowserTab, part: Str) -> Text {
  style_of(tab, css(".column[aria-pressed=true] {part}"))
}

// The chart runs from +3 cents down to −1, so each cent is a quarter of it, and true is at 75%.
test "a note's bars run from true to its reference, and from there to its own error" {
  tab = open_debrief(graded([(:a3, :fork, 22), (:d4, :note(:a3), -4)]))
  expect tab.texts(css(".level")) == ["+3.0¢", "true", "−1.0¢"]
  expect chosen_bar(tab, ".inherited") == "top:20%;height:55%;"
  expect chosen_bar(tab, ".fresh") == "top:20%;height:65%;"
  expect chosen_bar(tab, ".ending") == "top:85%;"
  expect tab.texts(css(".color-key .inherited")) == ["Inherited from its reference"]
  expect tab.texts(css(".color-key .fresh")) == ["New here"]

  tab.click("A3: 0.0¢ inherited, +2.2¢ new")
  expect chosen_bar(tab, ".inherited") == "top:75%;height:0%;"
  expect tab.texts(css(".story h2")) == ["A3 ended 2.2¢ sharp"]
}

fn labels_overlap(tab: BrowserTab) -> Bool {
  boxes = tab.bounding_boxes(css(".level span, .cascade .name"))
  any at in 0..boxes.size { boxes[..at].any(other => other.overlaps(boxes[at])) }
}

test "no two labels overlap when one note is 25 cents sharp and none is flat" {
  tab = open_debrief(graded([(:a3, :fork, 250)]))
  expect not labels_overlap(tab)
}

test "no two labels overlap, however lopsided the errors or narrow the screen" {
  set_time_limit(120s)
  errors: List<Pitch> = each([0], [250], [-250], [80, -10], [10, -81], [250, -11], [250, -250])
  tab = open_debrief(octave_with(repeating(errors)))
  for width in [360, 1280] {
    tab.resize(width, 740)
    expect not labels_overlap(tab) and not tab.overflows_horizontally(css(".cascade .name"))
  }
}
