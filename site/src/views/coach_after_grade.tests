import test_tabs { BrowserTab, css }
import ../browsing { open_at }
import ../rules/samples { sharp_a3 }
import ../rules/sitting { Sitting }

with test_tabs

fn headline(tab: BrowserTab) -> Text { tab.texts(css(".coach strong"))[0] }

// Does as the coach says, going by its words alone. Returns each new thing that it said.
pub fn tune_unison_as_told(tab: BrowserTab) -> List<Text> {
  var said = List<Text>(), step = "1.0¢"
  for _ in 0..120 {
    advice = headline(tab)
    if said.last() != advice {
      // Once she has gone past the aim, or settled the pin, she makes smaller moves.
      if said.last()?.ends_with("lever.") == true { step = "0.1¢" }
      if advice.starts_with("Now for") { step = "1.0¢" }
      said.push(advice)
    }

    match advice {
      "Raise the pitch with the lever." | "Lower the pitch with the lever." =>
        tab.click("{advice.cut(' ').0} {step}")
      "Now settle the pin." => tab.click("Settle")
      "Now test the unison." => tab.click("Test the unison")
      "This unison is done." => break
      else => tab.click(css(".offers button"))
    }
  }

  said
}

test "the coach takes her through one string, then the other, then all three and the test" {
  tab = open_at(Sitting { session: sharp_a3(25, 5) })
  for button in ["Felt strip", "Mute A3 middle string", "Stop"] { tab.click(button) }
  expect tune_unison_as_told(tab) == [
    "The middle string is set.",
    "The left string of A3 is muted.",
    "The middle string of A3 is muted.",
    "Play A3 alone.",
    "Lower the pitch with the lever.",
    "Now settle the pin.",
    "Now for the right string.",
    "The right string of A3 is muted.",
    "Mute the left string of A3.",
    "Raise the pitch with the lever.",
    "Now settle the pin.",

    // The left string has slipped 0.2 cents sharp and this one 0.2 flat, which is too far apart.
    "Raise the pitch with the lever.",
    "Now settle the pin.",
    "Open all three strings.",
    "Now test the unison.",
    "This unison is done.",
  ]
  expect tab.is_visible("A3's unison is clean, with a spread of 0.3¢.")
  expect tab.count(css(".string[aria-pressed=true]")) == 24
  tab.click("Move on")
  expect tab.is_visible("Tune D4 from A3")
}

test "she can test a unison that the coach would still have her tune" {
  tab = open_at(Sitting { session: sharp_a3(18, 12), side: :right })
  tab.click("Mute A3 left string")
  expect headline(tab) == "Raise the pitch with the lever."
  for button in ["Mute A3 left string", "Test the unison"] { tab.click(button) }
  expect tab.is_visible("A3's unison is close, with a spread of 0.6¢.")
}

test "by ear, the coach helps with the mutes, and says the same whatever the pitches" {
  session = each(sharp_a3(15, 15), sharp_a3(45, 15), sharp_a3(-20, 30))
  tab = open_at(Sitting { session, side: :left, is_by_ear: true })
  for (said, button) in [
    ("All three strings are open.", "Mute the right string"),
    ("Tune out the beats, by ear.", "Go to the right pin"),
    ("The right string of A3 is muted.", "Take out that mute"),
    ("All three strings are open.", "Mute the left string"),
    ("Tune out the beats, by ear.", "Open all three"),
    ("All three strings are open.", "Test the unison"),
  ] {
    expect headline(tab) == said and tab.count(css(".unison .primary")) == 0
    tab.click(button)
  }

  expect tab.has_text(css(".outcome"), "with a spread of")
}

fn depth_of_piano(tab: BrowserTab) -> F64 {
  tab.bounding_box("Felt strip").y - tab.bounding_box(css(".unison")).y
}

test "no advice, refusal or result moves the piano, or runs off the screen" {
  set_time_limit(120s)
  tab = open_at(Sitting { session: sharp_a3(-200, 200), side: :left })
  tab.resize(each(360, 740, 1130, 1280), 800)
  before = depth_of_piano(tab)
  for button in [
    "Raise 1.0¢", "A3 right pin", "Lower 1.0¢", "Test the unison", "By ear", "Mute the left string",
    "Mute A3 right string", "Mute A3 middle string",
  ] {
    tab.click(button)
    expect depth_of_piano(tab) == before
    expect not tab.overflows_horizontally(css("html, .unison"))
  }
}
