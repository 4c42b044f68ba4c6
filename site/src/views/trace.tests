import test_tabs { BrowserTab, css, wait }
import ../bench { open_at }
import ../rules/session { graded }
import ../rules/sitting { Sitting }

with test_tabs

// Where a lane of the drawing pinches in, from left to right.
fn pinches(tab: BrowserTab, lane: Str) -> List<Int> {
  path = tab.attribute(css(lane), "d") else panic("the lane isn't drawn")
  top = path.words().list()[1..=541].map(point => (point.cut(',').1 else "").to_float() else 0.0)
  deepest = top.max() else 0.0
  var found = List<Int>()
  for at in 1..540 {
    if top[at - 1] < top[at] and top[at] >= top[at + 1] and top[at] > deepest - 2.5 {
      found.push(at)
    }
  }

  found
}

// Four seconds are 540 units, so a beat of 0.833 a second is 162 long, and starts at its loudest.
test "the swells are drawn at the rate that's heard, above those to aim for" {
  tab = open_at(Sitting { session: graded([(:a3, :fork, -40)]), note: :d4 })
  expect pinches(tab, ".wanted") == [81, 243, 405]
  expect pinches(tab, ".heard").size == 11
  tab.click("Mute D4 middle string")
  expect pinches(tab, ".heard").is_empty()
}

test "the swells flow toward the lamp at the pace of the clock" {
  tab = open_at(Sitting { session: graded([(:a3, :fork, 0)]), note: :d4 })
  wait(1s)
  before = pinches(tab, ".heard")[1]
  wait(1s)
  expect pinches(tab, ".heard").has(before - 135)
}
