import test_tabs { BrowserTab, css, wait }
import ../browsing { open_debrief, style_of }
import ../rules/samples { graded, octave_with, repeating, sharp_a3, tested_a3 }

with test_tabs

fn listed(tab: BrowserTab) -> List<Text> { tab.texts(css(".unisons .words")) }

fn clean_count(tab: BrowserTab) -> Text? { tab.texts(css(".summary dd")).last() }

fn place(tab: BrowserTab, row: Int, letter: Str) -> Text {
  style_of(tab, css(".unisons li:nth-child({row}) span", text: letter))
}

test "the graded notes are listed from low to high, and drawn to one scale" {
  var session =
    graded([(:a3, :fork, 40), (:d4, :note(:a3), 15), (:g3, :note(:d4), 4), (:c4, :note(:g3), -3)])
  session.set_strip(false)
  for note in [Note.d4, :g3, :c4] { session.test_unison(note) }

  tab = open_debrief(session)
  expect listed(tab) == [
    "G3 is close Spread 0.4¢",
    "A3 is untested",
    "C4 is clean Spread 0.3¢",
    "D4 is off Spread 1.5¢",
  ]
  expect clean_count(tab) == "1 of 4"

  // The scale reaches two cents. A3's four don't count, since it's untested.
  expect [1, 3, 4].map(row => place(tab, row, "L")) == ["left:40%;", "left:57.5%;", "left:12.5%;"]
}

test "outer strings are drawn against the middle one, and not against true pitch" {
  tab = open_debrief(tested_a3(17, 14))
  expect (place(tab, 1, "L"), place(tab, 1, "R")) == ("left:60%;", "left:45%;")
  expect tab.attribute(css(".unisons .drawing"), "aria-label")
    == "From the middle string, the left is +0.2¢ and the right −0.1¢"
}

test "a unison that she goes back to and turns is untested, and gives no figures away" {
  tab = open_debrief(tested_a3(17, 14))
  expect clean_count(tab) == "1 of 1"
  tab.click("Tune A3's unison")
  expect tab.texts(css(".scope h2, .lever h2")) == ["A3 alone", "A3, left pin"]
  for button in ["Raise 0.1¢", "Lower 0.1¢", "Debrief"] { tab.click(button) }
  expect listed(tab) == ["A3 is untested"] and clean_count(tab) == "0 of 1"
  expect tab.count(css(".unisons .drawing")) == 0
  seen = tab.screen()
  tab.close()
  expect open_debrief(sharp_a3(45, -30)).screen() == seen
}

test "on a phone, the list fits, and its button brings the lever and the coach into view" {
  var session = octave_with(repeating([250, -250, 3]))
  session.set_strip(false)
  for note in Note.all[2..] { session.test_unison(note) }

  tab = open_debrief(session)
  tab.resize(360, 740)
  expect not tab.overflows_horizontally(css("html, .unisons li"))
  tab.click("Tune F4's unison")
  wait(1s)
  for part in [".nudges", ".coach", ".outcome"] {
    box = tab.bounding_box(css(part))
    expect box.y >= 0.0 and box.y + box.height <= 740.0
  }
}
