import test_tabs { css }
import ../browsing { open_debrief }
import ../rules/samples { graded }

with test_tabs

test "the pairs that were never tuned directly are listed, and can be heard" {
  tab = open_debrief(graded([
    (:a3, :fork, 0),
    (:d4, :note(:a3), 0),
    (:g3, :note(:d4), 0),
    (:c4, :note(:a3), -20),
    (:f3, :note(:a3), -25),
  ]))
  expect tab.texts(css(".seams li span"))
    == ["G3 with C4 is 2.0¢ too narrow", "F3 with C4 is 0.5¢ too wide"]
  tab.click("Listen to G3 with C4")
  expect tab.texts(css(".scope h2, .scope dd")) == ["G3 with C4", "0.79 wide", "0.11 narrow"]
}

test "a chain that doesn't close has nothing to list" {
  expect open_debrief(graded([(:a3, :fork, 5), (:d4, :note(:a3), 0)])).count(css(".seams")) == 0
}

test "a pair whose notes are out by the same amount is just right" {
  tab = open_debrief(graded([(:a3, :fork, 8), (:c4, :note(:a3), 8), (:f3, :note(:a3), 8)]))
  expect tab.texts(css(".seams li span")) == ["F3 with C4 is just right"]
}

test "of five pairs that close the circle, just the worst three are listed" {
  session = graded([
    (:a3, :fork, 0),
    (:f3, :note(:a3), 0),
    (:c4, :note(:a3), 10),
    (:d4, :note(:f3), -20),
    (:c_sharp4, :note(:a3), 0),
    (:e4, :note(:c4), 30),
    (:g3, :note(:e4), 5),
  ])
  expect chain.seams(session).size == 5
  expect open_debrief(session).texts(css(".seams li span")) == [
    "A3 with E4 is 3.0¢ too wide",
    "G3 with D4 is 2.5¢ too narrow",
    "A3 with D4 is 2.0¢ too narrow",
  ]
}
