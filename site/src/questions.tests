import json
import test_tabs { BrowserTab, css, open_blank_tab, open_tab, wait }
import ./browsing { grade_note, grade_shown, open_a3, open_at }
import ./rules/samples { branching, graded }
import ./rules/sitting { Sitting }

with test_tabs

test "the button asks before it grades a pin that she has moved, and Cancel leaves it twisted" {
  tab = open_a3()
  for button in ["Raise 0.1¢", "Test blow and grade"] { tab.click(button) }
  expect tab.texts(css("dialog h2")) == ["Grade A3?"]
  tab.click("Cancel")
  expect tab.texts(css(".progress, .twist p")) == ["0 of 13 notes graded", "Twisted 0.1¢ sharp"]
  grade_note(tab)
  expect grade_shown(tab) == ["Off", "0.0¢", "−6.0¢", "−6.0¢"]
  expect tab.is_visible("The middle pin wasn't settled, and the test blow knocked it 0.1¢ flat.")
  for button in ["Next: D4", "Test blow and grade"] { tab.click(button) }
  expect tab.texts(css("dialog h2")) == ["Grade D4 already?"]
}

test "Escape grades nothing, and she can then ask again" {
  tab = open_a3()
  tab.click("Test blow and grade")
  tab.press("escape")
  expect tab.is_visible("0 of 13 notes graded")
  grade_note(tab)
  expect grade_shown(tab) == ["Off", "0.0¢", "−6.0¢", "−6.0¢"]
}

test "two tabs that grade the same note give it one grade" {
  tab = open_a3()
  other = open_tab("/")
  tab.click("Test blow and grade")
  other.click("Raise 1.0¢")
  other.click("Settle")
  grade_note(other)
  tab.click("Grade it")
  expect grade_shown(tab) == ["Off", "0.0¢", "−5.2¢", "−5.2¢"]
    and grade_shown(other) == grade_shown(tab)
  expect tab.is_visible("1 of 13 notes graded")
}

test "agreeing to grade a note doesn't grade it on a piano that another tab has started since" {
  tab = open_a3()
  other = open_tab("/")
  tab.click("Test blow and grade")
  for button in ["New piano", "Start again"] { other.click(button) }
  tab.click("Grade it")
  expect other.is_visible("0 of 13 notes graded")
}

test "a new piano replaces the old one only if she agrees" {
  tab = open_at(Sitting { session: branching(), note: :f4, is_by_ear: true })
  tab.click("New piano")
  tab.press("escape")
  expect tab.is_visible("9 of 13 notes graded")
  tab.click("Debrief")
  tab.click("New piano")
  tab.click("Start again")
  expect tab.texts(css(".job hgroup *")) == ["0 of 13 notes graded", "Tune A3 from the fork"]
  expect tab.is_checked("By ear")
}

test "agreeing to a new piano doesn't wipe one that another tab has started since" {
  tab = open_at(Sitting { session: branching() })
  other = open_tab("/")
  tab.click("New piano")
  for button in ["New piano", "Start again", "Raise 1.0¢"] { other.click(button) }
  grade_note(other)
  tab.click("Start again")
  expect other.is_visible("1 of 13 notes graded")
}

// A phone's buttons are taller, so it's given a touch screen and pressed with a finger.
type Device = phone | laptop

fn open_on(device: Device) -> BrowserTab {
  tab = open_blank_tab()
  tab.set_frame_rate(4)
  if device == :phone {
    tab.add_touch_screen()
    tab.resize(360, 740)
  }

  tab.visit("/")
  tab
}

fn press_at(tab: BrowserTab, device: Device, target: Str, x: F64, y: F64) {
  if device == :phone {
    tab.finger_down(target, x, y)
    tab.finger_up()
  } else {
    tab.point_at(target, x, y)
    tab.pointer_down()
    tab.pointer_up()
  }
}

// The second press lands on whatever has taken the button's place by then. On a phone, "Test blow
// and grade" lies under the foot of a dialog's "Cancel".
fn press_twice(tab: BrowserTab, device: Device, button: Str, gap: Duration) {
  (box, page) = (tab.bounding_box(button), tab.bounding_box(css("html")))
  (x, y) = (box.width / 2.0, box.height - 5.0)
  press_at(tab, device, button, x, y)
  wait(gap)
  press_at(tab, device, css("html"), box.x + x, box.y - page.y + y)
}

test "a slow second press on New piano's Cancel grades nothing" {
  device = each(Device.all)
  tab = open_on(device)
  for key in ["m", "right"] { tab.press(key) }
  tab.click("New piano")
  press_twice(tab, device, "Cancel", 500ms)
  expect tab.texts(css(".progress, .twist p")) == ["0 of 13 notes graded", "Twisted 0.1¢ sharp"]
}

test "a slow second press on Next grades nothing" {
  device = each(Device.all)
  var session = graded([(:a3, :fork, 0)])
  session.work_pin(:d4, :middle, :turn(1))
  tab = open_on(device)
  tab.store(:unsent, "sitting", json.encode(Sitting { session }))
  press_twice(tab, device, "Next: D4", 600ms)
  expect tab.texts(css(".job hgroup *")) == ["1 of 13 notes graded", "Tune D4 from A3"]
}
