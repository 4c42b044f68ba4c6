// The keyboard's shortcuts.
import widgets/shortcuts { Command }
import ./bench
import ./counting
import ./playing
import ./questions
import ./rules/pin { Turn }
import ./screens

pub type Action = turn(Turn) | settle | hard_blow | grade | test_unison | next | play | strip | tap

// As a constant, this stalls the proof of app.stet's claim about grades.
pub fn at_bench() -> List<Command<Action>> {
  [
    Command { id: :turn(-1), label: "Lower a tenth of a cent", keys: "left" },
    Command { id: :turn(1), label: "Raise a tenth of a cent", keys: "right" },
    Command { id: :turn(-10), label: "Lower a cent", keys: "shift+left" },
    Command { id: :turn(10), label: "Raise a cent", keys: "shift+right" },
    Command { id: :settle, label: "Settle the pin", keys: "s" },
    Command { id: :hard_blow, label: "Hard blow", keys: "h" },
    Command { id: :grade, label: "Test blow and grade", keys: "g" },
    Command { id: :test_unison, label: "Test the unison", keys: "u" },
    Command { id: :next, label: "Next note", keys: "n" },
    Command { id: :play, label: "Play or stop", keys: "p" },
    Command { id: :strip, label: "Lay or lift the felt strip", keys: "m" },
    Command { id: :tap, label: "Tap the beat", keys: "t" },
  ]
}

var listener = shortcuts.Listener()

pub fn press(key: KeyEvent) {
  if screens.screen != :bench { return }
  wanted = @listener.press(key, at_bench()) else return

  // Holding a key down keeps the lever moving, but does anything else just once.
  if key.repeat and wanted is not :turn(_) { return }
  match wanted {
    :turn(amount) => bench.work_pin(:turn(amount))
    :settle => bench.work_pin(:settle)
    :hard_blow => bench.strike_hard()
    :grade => questions.ask_to_grade()
    :test_unison => bench.test_unison()
    :next => screens.go_to_next_note()
    :play => playing.toggle_job()
    :strip => bench.toggle_strip()
    :tap => counting.tap(key.time_stamp)
  }
}
