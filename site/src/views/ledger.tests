import test_tabs { BrowserTab, css }
import ../browsing { open_debrief }
import ../rules/samples { octave_with, repeating }

with test_tabs

// The widest figures, on a screen of this width.
fn open_wide_figures(width: Int) -> BrowserTab {
  tab = open_debrief(octave_with(repeating([250, -250, 3])))
  tab.resize(width, 740)
  tab
}

test "on a phone, each note's errors and grade can be read without scrolling sideways" {
  tab = open_wide_figures(360)
  for part in [".inherited", ".fresh", ".grade"] {
    boxes = tab.bounding_boxes(css(".ledger {part}"))
    expect boxes.size == 13
    expect boxes.all(box => box.x >= 0.0 and box.x + box.width <= 360.0)
  }
}

// The rows turn from cards into a table at a little over 830 pixels.
test "at any width, every figure is shown and nothing scrolls sideways" {
  tab = open_wide_figures(1280)
  for width in [320, 360, 568, 667, 740, 830, 836, 844, 932, 1024, 1280] {
    tab.resize(width, 740)
    expect tab.bounding_boxes(css(".ledger td")).size == 13 * 7
    expect not tab.overflows_horizontally(css("html, .ledger, .ledger div"))
  }
}

// Cards were 215 pixels tall when each figure had a line to itself.
test "a card is at most 107 pixels tall, and a table's row is never laid out as one" {
  tab = open_wide_figures(1280)
  for width in [320, 360, 740, 833, 834, 835, 1280] {
    tab.resize(width, 740)
    expect tab.bounding_boxes(css(".ledger tbody tr")).all(box => box.height <= 107.0)
    cells = tab.bounding_boxes(css(".ledger tbody tr:first-child td"))
    expect (cells[1].y > cells[0].y) == tab.has_text(css(".ledger"), "Sort by")
  }
}
