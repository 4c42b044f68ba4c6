import test_tabs { BrowserTab, css, wait }
import ../browsing { open_at, open_d4 }
import ../rules/samples { graded }
import ../rules/sitting { Sitting }

with test_tabs

fn top_edge(tab: BrowserTab, lane: Str) -> List<F64> {
  path = tab.attribute(css(lane), "d") else panic("the lane isn't drawn")
  path.words().list()[1..=541].filter_map(point => (try point.cut(',').1).to_float())
}

// Where a lane of the drawing pinches in, from left to right.
fn pinches(tab: BrowserTab, lane: Str) -> List<Int> {
  top = top_edge(tab, lane)
  deepest = top.max() else 0.0
  var found = List<Int>()
  for at in 1..540 {
    if top[at - 1] < top[at] and top[at] >= top[at + 1] and top[at] > deepest - 2.5 {
      found.push(at)
    }
  }

  found
}

// Four seconds are 540 units, so a beat of 0.833 a second is 162 long, and starts at its loudest.
test "the swells are drawn at the rate that's heard, above those to aim for" {
  tab = open_d4(a3: -40)
  expect pinches(tab, ".wanted") == [81, 243, 405]
  expect pinches(tab, ".heard").size == 11
  tab.click("Mute D4 middle string")
  expect pinches(tab, ".heard").is_empty()
}

test "the aim's lane has no swells for a unison, and is empty if nothing sounds" {
  tab = open_d4(a3: -40)
  for button in ["Mute A3 left string", "Mute D4 middle string"] { tab.click(button) }
  wait(500ms)
  expect top_edge(tab, ".wanted").all(it => it == 126.0) and tab.texts(css(".lane")) == ["Aim"]
  for side in ["left", "middle"] { tab.click("Mute A3 {side} string") }
  expect top_edge(tab, ".wanted").all(it => it == 140.0) and tab.count(css(".lane")) == 0
}

test "the swells flow toward the lamp at the pace of the clock" {
  tab = open_d4()
  wait(1s)
  before = pinches(tab, ".heard")[1]
  wait(1s)
  expect pinches(tab, ".heard").has(before - 135)
  expect pinches(tab, ".wanted") == pinches(tab, ".heard")
}

// F3 and A3 beat 6.74 times a second, so two seconds hold 13 pinches.
test "a third's fast beats are spread over two seconds" {
  tab = open_at(Sitting { session: graded([(:a3, :fork, 0)]), note: :f3 })
  expect tab.texts(css(".trace text")) == ["now", "1 s", "Aim"]
  expect pinches(tab, ".heard").size == 13
}

test "the lamp is as bright as the swell that has reached it" {
  tab = open_at(Sitting { session: graded([(:a3, :fork, -40)]) })
  wait(750ms)
  brightness =
    (tab.attribute(css(".lamp"), "opacity") else "").to_float() else panic("there's no lamp")
  expect brightness < 0.9
  expect brightness.is_near((62.0 - top_edge(tab, ".heard")[0]) / 52.0, 0.01)
}

test "the trace starts afresh with the sound when she comes back to the tab" {
  tab = open_d4()
  wait(1s)
  expect pinches(tab, ".heard") != [81, 243, 405]
  tab.hide()
  tab.show()
  expect pinches(tab, ".heard") == [81, 243, 405]
}

fn drawing(tab: BrowserTab) -> List<Text?> {
  [
    tab.attribute(css(".heard"), "d"), tab.attribute(css(".wanted"), "d"),
    tab.attribute(css(".lamp"), "opacity"),
  ]
}

test "with reduced motion the trace and the lamp stand still, but show the strings as they are" {
  tab = open_d4()
  tab.set_reduced_motion(true)
  tab.reload()
  before = drawing(tab)
  wait(750ms)
  expect drawing(tab) == before and pinches(tab, ".heard") == [81, 243, 405]

  // A cent sharp, D4 beats 1.34 times a second.
  tab.click("Raise 1.0¢")
  wait(750ms)
  expect pinches(tab, ".heard") == [50, 151, 251, 352, 453]
}

test "the trace stops and starts with reduced motion, even while a note is held" {
  tab = open_d4()
  wait(500ms)
  tab.set_reduced_motion(true)
  wait(500ms)
  before = drawing(tab)
  wait(750ms)
  expect drawing(tab) == before
  tab.set_reduced_motion(false)
  wait(750ms)
  expect drawing(tab) != before
}
