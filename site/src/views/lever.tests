import test_tabs { BrowserTab, css, open_tab, role }
import ../browsing { grade_note, open_a3, open_at, style_of }
import ../rules/samples { graded, sharp_a3 }
import ../rules/sitting { Sitting }

with test_tabs

fn rate_and_twist(tab: BrowserTab) -> List<Text> { tab.texts(css(".rate, .twist p")) }

test "a twisted pin springs back under a hard blow" {
  tab = open_a3()
  expect rate_and_twist(tab) == ["1.52", "No twist in the pin"]
  for _ in 0..6 { tab.click("Raise 1.0¢") }
  expect rate_and_twist(tab) == ["0.00", "Twisted 2.0¢ sharp"]
  tab.click("Hard blow")
  expect rate_and_twist(tab) == ["0.51", "It sprang back 2.0¢ flat"]
}

test "a settled pin holds" {
  tab = open_a3()
  for _ in 0..6 { tab.click("Raise 1.0¢") }
  tab.click("Settle")
  expect rate_and_twist(tab) == ["0.13", "No twist in the pin"]
  tab.click("Hard blow")
  expect rate_and_twist(tab) == ["0.13", "It held"]
}

test "what a hard blow did is forgotten once the lever is used, or moved to another pin" {
  tab = open_a3()
  tab.click("Hard blow")
  expect twist(tab) == "It held"
  for button in each(
    ["Raise 0.1¢", "Lower 0.1¢"],
    ["Settle", "Settle"],
    ["A3 left pin", "A3 middle pin"],
  ) {
    tab.click(button)
  }

  expect twist(tab) == "No twist in the pin"
}

test "a spring-back isn't told of a pin that another tab has moved the lever to" {
  tab = open_a3()
  for button in ["Raise 1.0¢", "Hard blow"] { tab.click(button) }
  expect twist(tab) == "It sprang back 1.0¢ flat"
  open_tab("/").click("E4 left pin")
  expect tab.texts(css(".lever h2, .twist p")) == ["E4, left pin", "No twist in the pin"]
}

test "each button moves the pin as far as it says" {
  tab = open_a3()
  for button in ["Lower 1.0¢", "Lower 0.1¢", "Lower 0.1¢", "Raise 0.1¢"] { tab.click(button) }
  expect rate_and_twist(tab) == ["1.80", "Twisted 1.1¢ flat"]
}

test "turning a muted string's pin changes no beat" {
  tab = open_a3()
  tab.click("A3 left pin")
  tab.click("Sound the fork")
  tab.click("Raise 1.0¢")
  expect rate_and_twist(tab) == ["1.52", "Twisted 1.0¢ sharp"]
}

test "the lever follows a drag, and only while it's held" {
  tab = open_a3()
  lever = role(:img, "The tuning lever")
  tab.point_at(lever, 0.0, -50.0)
  tab.pointer_down()
  for x in [1.0, 15.0, 31.0] { tab.point_at(lever, x, -50.0) }
  tab.pointer_up()
  tab.point_at(lever, 100.0, -50.0)
  expect tab.texts(css(".twist p")) == ["Twisted 1.5¢ sharp"]
}

test "a graded note's middle pin can't be moved" {
  tab = open_at(Sitting { session: graded([(:a3, :fork, -60)]) })
  expect tab.is_disabled("Raise 1.0¢") and tab.is_disabled("Settle")
  lever = role(:img, "The tuning lever")
  tab.point_at(lever, 0.0, -50.0)
  tab.pointer_down()
  tab.point_at(lever, 60.0, -50.0)
  expect rate_and_twist(tab) == ["1.52", "Graded, so it stays as it is"]
}

test "a graded note's outer pin still turns, twists, springs back and settles" {
  tab = open_at(Sitting { session: sharp_a3(45, 15), side: :left })
  tab.click("Mute A3 right string")
  expect rate_and_twist(tab) == ["1.53", "No twist in the pin"]
  tab.click("Lower 1.0¢")
  tab.reload()
  expect rate_and_twist(tab) == ["1.02", "Twisted 1.0¢ flat"]
  tab.click("Hard blow")
  expect rate_and_twist(tab) == ["1.53", "It sprang back 1.0¢ sharp"]
  for button in ["Lower 1.0¢", "Settle"] { tab.click(button) }
  expect rate_and_twist(tab) == ["1.12", "No twist in the pin"]
  tab.reload()
  expect rate_and_twist(tab) == ["1.12", "No twist in the pin"]
  tab.click("A3 middle pin")
  tab.press("shift+left")

  // Both open strings beat with the fork now.
  expect rate_and_twist(tab) == ["0.38 to 0.94", "Graded, so it stays as it is"]
  expect tab.texts(css(".verdict, .result .fresh dd")) == ["Off", "+1.5¢"]
}

test "a hard blow shakes the outer pins while the lever is on a graded middle one" {
  tab = open_at(Sitting { session: sharp_a3(45, 15), side: :left })
  for button in ["Lower 1.0¢", "A3 middle pin", "Hard blow", "A3 left pin"] { tab.click(button) }
  expect rate_and_twist(tab) == ["0.00 to 1.53", "No twist in the pin"]
}

test "an outer pin tells what the grade's blow did to it" {
  tab = open_a3()
  for button in ["A3 left pin", "Raise 1.0¢"] { tab.click(button) }
  grade_note(tab)

  expect twist(tab) == "It sprang back 1.0¢ flat"
}

test "the head turns ahead of the foot, and the gauge fills on the side of the twist" {
  tab = open_a3()
  for _ in 0..4 { tab.click("Raise 1.0¢") }
  expect (style_of(tab, css(".head")), style_of(tab, css(".foot")))
    == ("rotate:10deg;", "rotate:5deg;")
  expect style_of(tab, css(".gauge div")) == "left:50%;width:50%;"
  for _ in 0..3 { tab.click("Lower 1.0¢") }
  expect style_of(tab, css(".gauge div")) == "left:25%;width:25%;"
}

test "a drag ends if the lever is moved to another pin" {
  tab = open_at(Sitting { session: graded([(:a3, :fork, 0)]), note: :e4 })
  lever = role(:img, "The tuning lever")
  tab.point_at(lever, 0.0, -50.0)
  tab.pointer_down()
  tab.press("n")
  tab.point_at(lever, 60.0, -50.0)
  expect tab.texts(css(".lever h2, .twist p")) == ["D4, middle pin", "No twist in the pin"]
}

const handle = css(".handle")

// On a phone the lever is 224 pixels wide. So a finger's slack is 20 units of the drawing, and
// after that each two units are a tenth of a cent.
fn open_on_phone() -> BrowserTab {
  tab = open_a3()
  tab.resize(360, 500)
  tab
}

fn twist(tab: BrowserTab) -> Text { tab.texts(css(".twist p"))[0] }

test "a finger drags the lever either way, once it has taken up the slack" {
  tab = open_on_phone()
  tab.finger_down(handle, 0.0, -50.0)
  tab.finger_move(handle, 21.0, -50.0)
  expect twist(tab) == "No twist in the pin"
  tab.finger_move(handle, 51.0, -50.0)
  expect rate_and_twist(tab) == ["1.14", "Twisted 1.5¢ sharp"]

  // There's no more slack until it's lifted, and it may wander up or down.
  tab.finger_move(handle, 45.0, -110.0)
  expect twist(tab) == "Twisted 1.3¢ sharp"
  tab.finger_up()
  tab.finger_down(handle, 0.0, -50.0)
  tab.finger_move(handle, -61.0, -50.0)
  expect twist(tab) == "Twisted 0.7¢ flat"
}

test "a finger that scrolls the page from the lever leaves the pin alone" {
  tab = open_on_phone()
  tab.finger_down(handle, 0.0, 0.0)
  top = tab.bounding_box(handle).y
  (x, y) = each((10.0, -80.0), (-70.0, -80.0), (200.0, -300.0))
  tab.finger_move(handle, x, y)
  tab.finger_up()
  expect tab.bounding_box(handle).y < top - 20.0
  expect rate_and_twist(tab) == ["1.52", "No twist in the pin"]
}

test "a drag that's canceled leaves the pin where it had got to, and the lever free" {
  tab = open_on_phone()
  tab.finger_down(handle, 0.0, -50.0)
  tab.finger_move(handle, 41.0, -50.0)
  tab.cancel_touch()
  expect twist(tab) == "Twisted 1.0¢ sharp"
  tab.finger_down(handle, -60.0, -50.0)
  tab.finger_move(handle, -29.0, -50.0)
  expect twist(tab) == "Twisted 1.5¢ sharp"
}

test "a second finger neither moves the lever nor ends the drag" {
  tab = open_on_phone()
  tab.finger_down(handle, 0.0, -50.0)
  tab.finger_move(handle, 41.0, -50.0)
  tab.finger_down(handle, -60.0, 0.0, finger: 2)
  tab.finger_move(handle, -120.0, 0.0, finger: 2)
  tab.finger_up(2)
  expect twist(tab) == "Twisted 1.0¢ sharp"
  tab.finger_move(handle, 51.0, -50.0)
  expect twist(tab) == "Twisted 1.5¢ sharp"
}
