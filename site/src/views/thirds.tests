import test_tabs { BrowserTab, css }
import ../browsing { grade_note, open_at, open_debrief, style_of }
import ../rules/notes { Note }
import ../rules/samples { octave_with, repeating }
import ../rules/sitting { Sitting }

with test_tabs

fn rates(tab: BrowserTab) -> List<Text> { tab.texts(css(".thirds .rate")) }

fn aims(tab: BrowserTab) -> List<Text> { tab.texts(css(".thirds .aim")) }

fn wide(figures: Str) -> List<Text> { figures.words().list().map(it => "{it} wide") }

const true_figures = "6.74 7.11 7.50 7.91 8.34 8.79 9.26 9.75 10.27"

// The name and the rate of each row that's marked.
fn marked(tab: BrowserTab) -> List<Text> {
  found = tab.texts(css(".thirds li:has(strong) :is(b, .rate)")).chunks(2).map(it => it.join(", "))
  expect tab.texts(css(".thirds strong")) == List<Text>.filled(found.size, "Out of step")
  found
}

fn bars(tab: BrowserTab) -> List<Text> {
  List.filled_by(tab.count(css(".thirds li")), at => {
    style = style_of(tab, css(".thirds li:nth-child({at + 1}) .bar div"))
    style.replace("width:", "").replace(";", "")
  })
}

test "there's no list until both notes of a major third are graded" {
  tab = open_at(Sitting { session: octave_with([], count: 4), note: :f3 })
  tab.click("Debrief")
  expect tab.is_visible("Unisons") and not tab.is_visible("The run of thirds")
  tab.click("Bench")
  grade_note(tab)
  tab.click("Debrief")
  expect tab.is_visible("The run of thirds")
  expect tab.texts(css(".thirds li > :is(b, span)")) == ["F3 with A3", "6.74 wide Aim 6.74 wide"]
}

fn expect_true_run(tab: BrowserTab) {
  expect rates(tab) == wide(true_figures) and aims(tab) == wide(true_figures)
  expect marked(tab) == []
}

test "a true octave's thirds rise with their aims, by ear too, and after a reload" {
  tab = open_debrief(octave_with([]))
  expect tab.texts(css(".seams + .thirds b")) == [
    "F3 with A3", "F♯3 with A♯3", "G3 with B3", "G♯3 with C4", "A3 with C♯4", "A♯3 with D4",
    "B3 with D♯4", "C4 with E4", "C♯4 with F4",
  ]
  expect_true_run(tab)
  tab.click("By ear")
  expect_true_run(tab)
  tab.reload()
  tab.click("Debrief")
  expect tab.is_checked("By ear")
  expect_true_run(tab)
}

test "an octave that's sharp throughout is in step, and keeps the same aims" {
  tab = open_debrief(octave_with(repeating([15])))
  expect rates(tab) == wide("6.75 7.12 7.51 7.92 8.35 8.80 9.27 9.76 10.28")
  expect aims(tab) == wide(true_figures) and marked(tab) == []
}

test "one sharp note makes two stumbles, which can be heard" {
  tab = open_debrief(octave_with([(:c4, 15)]))
  expect rates(tab) == wide("6.74 7.11 7.50 8.82 8.34 8.79 9.26 8.61 10.27")
  expect marked(tab) == ["A3 with C♯4, 8.34 wide", "C4 with E4, 8.61 wide"]
  tab.click("Listen to C4 with E4")
  expect tab.texts(css(".key[aria-pressed=true] .name")) == ["C4", "E4"]
  expect tab.texts(css(".scope h2, .scope dd")) == ["C4 with E4", "9.75 wide", "8.61 wide"]
}

test "a third that shows the same figure as the one below is out of step" {
  tab = open_debrief(octave_with([(:f_sharp3, 7)]))
  expect rates(tab)[..2] == wide("6.74 6.74")
  expect marked(tab) == ["F♯3 with A♯3, 6.74 wide"]
}

test "a narrow third is out of step only if it's slow" {
  slow = open_debrief(octave_with([(:f4, -180)]))
  expect marked(slow) == ["C♯4 with F4, 4.23 narrow"]
  slow.close()
  fast = open_debrief(octave_with([(:f4, -250)]))
  expect rates(fast).last() == "9.83 narrow" and marked(fast) == []
}

test "a third isn't compared across a gap in the list" {
  tab = open_debrief(octave_with([(:f3, -50)], count: 6))
  expect tab.texts(css(".thirds :is(b, .rate)"))
    == ["F3 with A3", "9.26 wide", "A♯3 with D4", "8.79 wide"]
  expect marked(tab) == []
}

test "the bars show speed on one scale, which reaches the fastest rate or aim" {
  narrow = open_debrief(octave_with([(:f4, -180)]))
  expect bars(narrow)
    == ["65.6%", "69.2%", "73%", "77%", "81.2%", "85.6%", "90.2%", "94.9%", "41.2%"]
  narrow.close()
  expect bars(open_debrief(octave_with([(:f3, -50)], count: 6))) == ["100%", "94.9%"]
}

test "a muted middle string gives no rate, bar or mark until its mute is out" {
  var session = octave_with([(:c4, 15)])
  for note in [Note.g_sharp3, Note.c4] { session.set_mute(note, :middle, true) }

  tab = open_debrief(session)
  expect rates(tab) == wide("6.74 7.11 7.50") + ["—"] + wide("8.34 8.79 9.26") + ["—", "10.27 wide"]
  expect tab.texts(css(".thirds .muted"))
    == ["Both middle strings are muted", "C4's middle string is muted"]
  expect aims(tab) == wide(true_figures)
    and marked(tab) == []
    and tab.count(css(".thirds .bar")) == 7
  for button in ["Bench", "Mute G♯3 middle string", "Mute C4 middle string", "Debrief"] {
    tab.click(button)
  }

  expect marked(tab) == ["A3 with C♯4, 8.34 wide", "C4 with E4, 8.61 wide"]
}

test "the list fits a phone, and its bars line up at any width" {
  var session = octave_with([(:c4, 15), (:a3, -250), (:c_sharp4, 250), (:f4, -250)])
  session.set_mute(:a_sharp3, :middle, true)
  tab = open_debrief(session)
  for width in [360, 800, 801, 1280] {
    tab.resize(width, 740)
    for part in ["html", ".thirds li", ".thirds .figures"] {
      expect not tab.overflows_horizontally(css(part))
    }

    // The first of these is marked, and the second has the longest figures.
    marked_bar = tab.bounding_box(css(".thirds .is-out-of-step .bar"))
    last_bar = tab.bounding_box(css(".thirds li:last-child .bar"))
    expect marked_bar.x == last_bar.x and marked_bar.width == last_bar.width
    expect last_bar.width >= 150.0
  }
}

test "the help has a line on the run" {
  tab = open_debrief(octave_with([]))
  tab.click("How to tune")
  expect tab.has_text(css(".help"), "Check the octave by its run of thirds, in the debrief.")
}

test "looking and listening change nothing, and open outer strings don't count in the run" {
  var session = octave_with([(:c4, 15)])
  session.set_strip(false)
  session.test_unison(:c4)
  session.work_pin(:e4, :left, :turn(12))
  session.set_mute(:e4, :right, true)
  session.set_mute(:f3, :middle, true)
  tab = open_at(Sitting { session })
  before = tab.stored(:unsent, "sitting")
  for name in ["C4 with E4", "G♯3 with C4", "F3 with A3"] {
    tab.click("Debrief")
    expect rates(tab) == ["—"] + wide("7.11 7.50 8.82 8.34 8.79 9.26 8.61 10.27")
    tab.click("Listen to {name}")
    expect tab.texts(css(".scope h2")) == [name]
  }

  expect before is not none and tab.stored(:unsent, "sitting") == before
}
