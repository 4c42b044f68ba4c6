// Works the page and a plain model side by side. The proofs stop at the rules, and this covers the
// handlers that feed them and the figures that are drawn from them.
import json
import test_tabs { BrowserTab, css }
import ./browsing { open_at }
import ./rules/notes { Note }
import ./rules/overtones { plain_overtone }
import ./rules/piano { Side, neglected }
import ./rules/session { Session }
import ./rules/sitting { Sitting }
import ./sound { FakeSpeaker }
import ./speaker { Speaker }

with test_tabs, Speaker = FakeSpeaker {}

// With only three notes, random steps often meet at one. Each is tuned from the one above it here.
table Key | note: Note {
  a3      | :a3
  d4      | :d4
  g3      | :g3
}

table Nudge | amount: Int | button: Str  | shortcut: Str {
  far_down  | -10         | "Lower 1.0¢" | "shift+left"
  down      | -1          | "Lower 0.1¢" | "left"
  up        | 1           | "Raise 0.1¢" | "right"
  far_up    | 10          | "Raise 1.0¢" | "shift+right"
}

type Step =
  | lever(Key, Side)
  | nudge(Nudge)
  | settle
  | blow
  | mute(Key, Side)
  | strip
  | play(Key)
  | grade
  | test_unison
  | reload

type Steps = List<Step> where it.size <= 12

data PlainString { note: Note, side: Side, pitch: Int, foot: Int, grip: Int, is_muted: Bool }

// `errors` has one for each graded note, in the order of Key. `tested` has how far the left and
// right strings sprang back, for each unison whose result stands.
data Model {
  strings: List<PlainString>,
  key: Key,
  side: Side = :middle,
  errors: List<Int>,
  tested: Map<Key, List<Int>> = Map(),
}

fn strings_of(session: Session) -> List<PlainString> {
  Note.all.flat_map(note => Side.all.map(side => {
    wire = session.piano.wire(note, side)
    PlainString {
      note,
      side,
      pitch: wire.pin.pitch,
      foot: wire.pin.foot,
      grip: wire.pin.grip,
      is_muted: wire.is_muted,
    }
  }))
}

fn Model.string(self, key: Key, side: Side) -> edit PlainString {
  @strings[3 * Int(key.note) + Int(side)]
}

fn Model.is_locked(self) -> Bool { @side == :middle and Int(@key) < @errors.size }

fn Model.is_audible(self) -> Bool {
  Key.all[max(Int(@key) - 1, 0)..=Int(@key)].all(key => not @string(key, :middle).is_muted)
}

fn Model.blow(edit self) {
  note = @key.note
  for edit string in @strings {
    if string.note == note { string.pitch = string.foot }
  }
}

fn Model.pitches(self, key: Key) -> List<Int> { Side.all.map(side => @string(key, side).pitch) }

fn Model.apply(edit self, step: Step) {
  (key, side) = (@key, @side)
  before = @pitches(key)
  match step {
    :lever(to_key, to_side) => {
      @key = to_key
      @side = to_side
    }
    :nudge(nudge) => if not @is_locked() {
      edit string = @string(key, side)
      string.pitch = (string.pitch + nudge.amount).clamp(-250, 250)
      if string.pitch - string.foot > string.grip { string.foot = string.pitch - string.grip }
      if string.foot - string.pitch > string.grip { string.foot = string.pitch + string.grip }
    }
    :settle => {
      edit string = @string(key, side)
      string.pitch -= (string.pitch - string.foot) / 4
      string.foot = string.pitch
    }
    :blow => @blow()
    :mute(of_key, of_side) =>
      @string(of_key, of_side).is_muted = not @string(of_key, of_side).is_muted
    :strip => {
      was_in = @strings.all(it => it.side == :middle or it.is_muted)
      for edit string in @strings {
        if string.side != :middle { string.is_muted = not was_in }
      }
    }
    :grade => if Int(key) == @errors.size and @is_audible() {
      @blow()
      @errors.push(@string(key, :middle).pitch)
    }
    :test_unison => if Int(key) < @errors.size
        and Side.all.all(it => not @string(key, it).is_muted) {
      @blow()
      after = @pitches(key)
      @tested[key] = [after[0] - before[0], after[2] - before[2]]
      return
    }
    :play(_) | :reload => {}
  }

  if @pitches(key) != before { _ = @tested.swap_remove(key) }
}

// A locked pin's buttons are disabled, but its shortcuts can still be pressed.
fn take_step(tab: BrowserTab, step: Step, is_locked: Bool) {
  match step {
    :lever(key, side) => tab.click("{key.note.label} {side.name} pin")
    :nudge(nudge) => if is_locked { tab.press(nudge.shortcut) } else { tab.click(nudge.button) }
    :settle => if is_locked { tab.press("s") } else { tab.click("Settle") }
    :blow => if is_locked { tab.press("h") } else { tab.click("Hard blow") }
    :mute(key, side) => tab.click("Mute {key.note.label} {side.name} string")
    :strip => tab.click("Felt strip")
    :play(key) => tab.click("Play {key.note.label}")
    :grade => {
      tab.press("g")
      if tab.is_visible("Grade it") { tab.click("Grade it") }
    }
    :test_unison => tab.press("u")
    :reload => {
      // A page that's leaving silences its speaker, and by then it can't reach a test's fake one.
      // app.tests reloads with the real one sounding.
      if tab.is_visible("Turn sound off") { tab.click("Turn sound off") }
      tab.reload()
    }
  }
}

fn Model.has_open_string(self, name: Str) -> Bool {
  @strings.any(it => it.note.label == name and not it.is_muted)
}

// The partials that meet, for the keys that the page shows as held and that can sound.
fn Model.partials(self, tab: BrowserTab, has_fork: Bool) -> List<(Note, Int)> {
  keys = tab.texts(css(".key[aria-pressed=true] .name")).filter(name => @has_open_string(name))
  match (keys.join(" "), has_fork) {
    ("A3", true) => [(:a3, 2)]
    ("A3", false) => [(:a3, 4)]
    ("D4", false) => [(:d4, 4)]
    ("G3", false) => [(:g3, 4)]
    ("A3 D4", false) => [(:a3, 4), (:d4, 3)]
    ("G3 D4", false) => [(:g3, 3), (:d4, 2)]
    else => []
  }
}

// Their frequencies, on each open string.
fn Model.meeting(self, partials: [(Note, Int)], has_fork: Bool) -> List<F64> {
  var found: List<F64> = if has_fork { [440.0] } else { [] }
  for (note, partial) in partials {
    for string in @strings.filter(it => it.note == note and not it.is_muted) {
      found.push(plain_overtone(note, string.pitch, partial))
    }
  }

  found
}

// The numbers in what's shown, so that "−0.2¢" is −0.2, and "0.83 to 2.87" is both of its ends.
fn numbers(tab: BrowserTab, selector: Str) -> List<F64> {
  text = tab.texts(css(selector)).join(" ").replace("−", "-").replace("¢", " ")
  text.words().list().filter_map(word => word.to_float())
}

fn expect_same(tab: BrowserTab, model: Model) {
  saved = json.decode<Sitting>(tab.stored(:unsent, "sitting") else panic("nothing is saved"))
  expect strings_of(saved.session) == model.strings
  expect saved.session.grades.map(it => Int(it.error)) == model.errors

  has_fork = tab.attribute("Sound the fork", "aria-pressed") == "true"
  partials = model.partials(tab, has_fork)

  // The aim is how those partials would beat on true strings, so a lone key's is 0.
  true_hertz = partials.map(((note, partial)) => plain_overtone(note, 0, partial))
  aims: List<F64> = match true_hertz {
    [] => []
    [lower, upper] => [(upper - lower).abs().round_to(2)]
    else => [0.0]
  }

  expect numbers(tab, ".aim") == aims

  hertz = model.meeting(partials, has_fork)
  var speeds = List<F64>()
  for at, one in hertz {
    for other in hertz[..at] { speeds.push((one - other).abs()) }
  }

  speeds.sort()
  if speeds.size > 2 { speeds.remove_range(1, speeds.size - 1) }
  shown = numbers(tab, ".rate")
  expect shown.size == speeds.size
  for at, speed in speeds { expect shown[at].is_near(speed, 0.00501) }

  figures = numbers(tab, ".result dd").map(cents => (10.0 * cents).round())
  if model.errors.get(Int(model.key)) is some(error) {
    inherited = if model.key == :a3 { 0 } else { model.errors[Int(model.key) - 1] }
    expect figures == [F64(inherited), F64(error - inherited), F64(error)]
  } else {
    expect figures.is_empty()
  }
}

fn expect_same_unison(tab: BrowserTab, model: Model) {
  var wanted = List<Int>()
  if model.tested.get(model.key) is some(springs) {
    pitches = model.pitches(model.key)
    spread = pitches.sorted()[2] - pitches.sorted()[0]
    verdict = if spread <= 3 { "clean" } else if spread <= 10 { "close" } else { "off" }
    expect tab.has_text(css(".outcome h3"), "is {verdict},")
    wanted.push(spread)
    for at, sprang in springs {
      if sprang != 0 { wanted.push(sprang.abs()) }
      wanted.extend([pitches[1], pitches[2 * at] - pitches[1]])
    }
  }

  expect numbers(tab, ".outcome h3, .outcome p").map(cents => (10.0 * cents).round())
    == wanted.map(it => F64(it))
}

// She starts at `first`, and the notes before it have been graded just as they were found.
fn walk(seed: Int, first: Key, steps: [Step]) -> Model {
  var session = Session(neglected(seed))
  for key in Key.all[..Int(first)] { _ = session.grade(key.note, key.note.usual_reference()) }

  tab = open_at(Sitting { session, note: first.note })
  errors = session.grades.map(it => Int(it.error))
  var model = Model { strings: strings_of(session), key: first, errors }
  for step in steps {
    take_step(tab, step, model.is_locked())
    model.apply(step)
    expect_same(tab, model)
    expect_same_unison(tab, model)
  }

  model
}

test "the page agrees with a plain model, whatever she does" (seed: Int, first: Key, steps: Steps) {
  set_time_limit(120s)
  _ = walk(seed, first, steps)
}

// Random steps seldom tune all three strings of a note and then grade it.
test "the page agrees with a plain model along a chain of three notes" {
  set_time_limit(120s)
  var steps = List<Step>()
  for key in Key.all {
    for side in [Side.left, Side.right, Side.middle] {
      steps.extend([
        :lever(key, side),
        :nudge(:far_up),
        :nudge(:far_up),
        :nudge(:down),
        :settle,
        :nudge(:far_down),
      ])
    }

    steps.extend([
      :strip,
      :blow,
      :nudge(:up),
      :mute(key, :middle),
      :grade,
      :mute(key, :middle),
      :grade,
    ])
    steps.extend([:nudge(:far_up), :settle, :blow, :grade, :reload])
  }

  expect walk(1, :a3, steps).errors.size == 3
}

test "the page agrees with a plain model when one of two keys is wholly muted" {
  _ = walk(0, :g3, [:strip, :mute(:a3, :right), :mute(:g3, :middle), :play(:a3)])
}

// Nor do they often test a unison and then go on working at it.
test "the page agrees with a plain model over the unisons of two graded notes" {
  set_time_limit(120s)
  var steps = List<Step>()
  for key in [Key.a3, Key.d4] {
    steps.extend([:lever(key, :left), :nudge(:far_up), :lever(key, :right), :nudge(:down)])
    steps.extend([:test_unison, :strip, :test_unison, :blow, :settle, :reload, :strip])
    steps.extend([:nudge(:up), :nudge(:down), :test_unison, :lever(key, :middle), :nudge(:up)])
  }

  expect walk(1, :g3, steps + [:lever(:a3, :left)]).tested.size == 2
}
