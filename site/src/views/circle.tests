import test_tabs { css }
import ../browsing { open_debrief }
import ../rules/samples { branching, graded }

with test_tabs

test "the circle marks the notes that led to the one followed, and those that inherited from it" {
  tab = open_debrief(branching())
  expect tab.texts(css(".stop.kin-ancestor")) == ["A3 +0.2¢", "D4 −0.1¢"]
  expect tab.texts(css(".stop.kin-followed")) == ["G3 +1.7¢"]
  expect tab.texts(css(".stop.kin-heir b")) == ["C4", "F3", "F4", "A♯3"]
  expect (tab.count(css(".arrow.kin-ancestor")), tab.count(css(".arrow.kin-heir"))) == (2, 4)
  expect tab.texts(css(".color-key .kin-ancestor")) == ["Led to G3"]
  expect tab.texts(css(".color-key .kin-heir")) == ["Inherited from G3"]
  tab.click("E4 +0.2¢")
  expect tab.texts(css(".stop.kin-ancestor b, .stop.kin-heir b")) == ["A3", "B3"]
  expect tab.count(css(".arrow")) == 9 and tab.count(css(".stop:disabled")) == 4
}

// A3 is at the top of the circle, at (50, 10), and C4 is near its right edge, at (89.7, 45.2).
test "an arrow runs from the reference that she used" {
  tab = open_debrief(graded([(:a3, :fork, 0), (:d4, :note(:a3), 0), (:c4, :note(:a3), 9)]))
  path = tab.attribute(css(".arrow.kin-followed"), "d") else ""
  numbers = path.words().list().filter_map(word => word.to_float())
  expect (numbers[0] - 50.0).hypot(numbers[1] - 10.0).is_near(6.2, 0.2)
  expect (numbers[4] - 89.7).hypot(numbers[5] - 45.2).is_near(7.7, 0.2)
}
