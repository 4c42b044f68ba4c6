// What the page's tests share: ways to open it, to grade a note and to read it back.
import json
import test_tabs { BrowserTab, css, open_blank_tab }
import ./rules/overtones { Pitch }
import ./rules/samples { graded, piano_with }
import ./rules/session { Session }
import ./rules/sitting { Sitting }

// Opens the page at a sitting that's already under way. Frames are slowed, since waits run them
// all.
pub fn open_at(sitting: Sitting) -> BrowserTab { open_saved(json.encode(sitting)) }

pub fn open_saved(text: Str) -> BrowserTab {
  tab = open_blank_tab()
  tab.set_frame_rate(4)
  tab.visit("/")
  tab.store(:unsent, "sitting", text, is_heard: false)
  tab.reload()
  tab
}

pub fn open_debrief(session: Session) -> BrowserTab {
  tab = open_at(Sitting { session })
  tab.click("Debrief")
  tab
}

// Nothing is graded, and A3 is to be tuned from the fork. Each cent is 0.254 beats a second. By
// default it's six cents flat, and its pin always twists by two.
pub fn open_a3(pitch: Pitch = -60) -> BrowserTab {
  open_at(Sitting { session: Session(piano_with([(:a3, pitch)])) })
}

// A3 has been graded at that pitch, and D4, which is true, is to be tuned from it.
pub fn open_d4(a3: Pitch = 0) -> BrowserTab {
  open_at(Sitting { session: graded([(:a3, :fork, a3)]), note: :d4 })
}

// Asks for the grade, and says yes to the question.
pub fn grade_note(tab: BrowserTab) {
  tab.click("Test blow and grade")
  tab.click("Grade it")
}

pub fn pin_in_hand(tab: BrowserTab) -> Text? {
  tab.attribute(css(".pin[aria-pressed=true]"), "aria-label")
}

// The verdict, and then the inherited, new and whole errors.
pub fn grade_shown(tab: BrowserTab) -> List<Text> { tab.texts(css(".verdict, .result dd")) }

// An element's own style, without its spaces.
pub fn style_of(tab: BrowserTab, target: Str) -> Text {
  (tab.attribute(target, "style") else "").replace(" ", "")
}
