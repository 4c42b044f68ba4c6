// The pianos and sessions that tests share.
import json
import ./notes { Note, Source, usual_order }
import ./overtones { Pitch }
import ./piano { Piano, Trichord, Wire }
import ./pin { Pin }
import ./session { Session }

// The strip is in, and every string is at true pitch but for the middle ones given.
pub fn piano_with(pitches: [(Note, Pitch)]) -> Piano {
  muted = Wire { pin: Pin(0, 20), is_muted: true }
  trichord = Trichord { left: muted, middle: Wire { pin: Pin(0, 20) }, right: muted }
  var piano = Piano { trichords: List.filled(13, trichord) }
  for (note, pitch) in pitches { piano.trichord(note).middle.pin = Pin(pitch, 20) }

  piano
}

// The notes given have been graded at these errors, in this order.
pub fn graded(links: [(Note, Source, Pitch)]) -> Session {
  var session = Session(piano_with(links.map(((note, _, error)) => (note, error))))
  for (note, reference, _) in links { _ = session.grade(note, reference) }

  session
}

// A3 is graded 1.5 cents sharp of the fork, and its outer strings are open at these pitches.
pub fn sharp_a3(left: Pitch, right: Pitch) -> Session {
  var strings = piano_with([(:a3, 15)])
  strings.trichord(:a3).left = Wire { pin: Pin(left, 20) }
  strings.trichord(:a3).right = Wire { pin: Pin(right, 20) }
  var session = Session(strings)
  _ = session.grade(:a3, :fork)
  session
}

// As `sharp_a3`, with the unison tested.
pub fn tested_a3(left: Pitch, right: Pitch) -> Session {
  var session = sharp_a3(left, right)
  session.test_unison(:a3)
  session
}

// The chain forks at A3. One branch slips at G3 and passes that on, and the other stays nearly
// true.
pub fn branching() -> Session {
  graded([
    (:a3, :fork, 2),
    (:d4, :note(:a3), -1),
    (:g3, :note(:d4), 17),
    (:e4, :note(:a3), 2),
    (:c4, :note(:g3), 19),
    (:b3, :note(:e4), -4),
    (:f3, :note(:c4), 12),
    (:a_sharp3, :note(:f3), 12),
    (:f4, :note(:c4), 22),
  ])
}

// The first `count` notes of the usual order are graded, and are true but for those given.
pub fn octave_with(errors: [(Note, Pitch)], count: Int = 13) -> Session {
  var session = Session(piano_with(errors))
  for note in usual_order[..count] { _ = session.grade(note, note.usual_reference()) }

  session
}

// An error for every note, found by going round these again and again in the usual order.
pub fn repeating(errors: [Pitch]) -> List<(Note, Pitch)> {
  List.filled_by(usual_order.size, at => (usual_order[at], errors[at % errors.size]))
}

fn earlier_wire(pitch: Int, is_muted: Bool) -> Text {
  pin = json.fill(`{"pitch":?,"foot":?,"grip":20,"found_at":?}`, pitch, pitch, pitch)
  `{"pin":` + pin + `,"is_muted":` + "{is_muted}" + `}`
}

// Five grades, as the page saved them before unisons could be tested. A3 has a gap of 3 cents.
pub fn saved_with_a_gap() -> Text {
  var trichords = List<Text>()
  for at, pitch in [0, 0, 5, 0, 15, 0, 0, -2, 0, 12, 0, 0, 0] {
    left = if at == 4 { earlier_wire(45, false) } else { earlier_wire(0, true) }
    right = if at == 4 { earlier_wire(5, false) } else { earlier_wire(0, true) }
    middle = earlier_wire(pitch, false)
    trichords.push(`{"left":` + left + `,"middle":` + middle + `,"right":` + right + `}`)
  }

  `{"session":{"piano":{"trichords":[`
    + trichords.join(",")
    + `]},"grades":[`
    + `{"note":"a3","reference":"fork","error":15,"inherited":0,"sprang":0,"unison_gap":30},`
    + `{"note":"d4","reference":{"note":"a3"},"error":12,"inherited":15,"sprang":0},`
    + `{"note":"g3","reference":{"note":"d4"},"error":5,"inherited":12,"sprang":0},`
    + `{"note":"c4","reference":{"note":"g3"},"error":-2,"inherited":5,"sprang":0},`
    + `{"note":"f3","reference":{"note":"c4"},"error":0,"inherited":-2,"sprang":0}]},`
    + `"note":"a3","side":"middle","chosen_references":[],"is_by_ear":false}`
}
