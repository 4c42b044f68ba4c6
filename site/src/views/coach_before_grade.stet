// The coach's advice on an ungraded note, in words and with the buttons that carry it out.
import ../bench
import ../playing
import ../rules/coach_before_grade { AdviceBeforeGrade }
import ../screens
import ./coach_words

pub view CoachBeforeGrade() {
  advice = bench.advice_before_grade else return
  (headline, detail) = words_for(advice)

  <div class="advice">
    <p role="status"><strong>{headline}</strong></p>
    <p>{detail}</p>
    match advice {
      :mute_outer_strings => <button class="primary" on.click={bench.toggle_strip()}>
        "Lay the felt strip"
      </button>
      :unmute(note, side) => <button on.click={bench.set_mute(note, side, false)}>
        {coach_words.unmute_button}
      </button>
      :find_reference => <button on.click={screens.go_to_next_note()}>
        "Go to a note that's ready"
      </button>
      else => {}
    }
  </div>
}

fn words_for(advice: AdviceBeforeGrade) -> (Text, Text) {
  match advice {
    :settle_middle => (
      "Settle the middle pin first.",
      "It's twisted, so a hard blow would part the unison. Put the lever on it, settle it, and then come back.",
    )
    :find_reference => (
      "There's nothing to tune this from yet.",
      "A reference has to be a graded note that beats with this one.",
    )
    :unmute(note, side) => coach_words.unmute(note, side)
    :play => ("Press Play.", "The beat is there only while the right keys are held.")
    :mute_other_string(note, side) => coach_words.mute(note, side)
    :mute_outer_strings => (
      "Mute the outer strings.",
      "A key has three strings, and these disagree. Felt leaves just the middle one, and one beat to count.",
    )
    :count => (
      "Match the beats to the aim.",
      "Tap along to time them. To tell wide from narrow, nudge the pin and hear whether they quicken. Settle it before you grade.",
    )
    :raise => (coach_words.raise, what_to_expect())
    :lower => (coach_words.lower, what_to_expect())
    :settle => (
      coach_words.settle,
      "It's twisted, so a hard blow would spring it back. {coach_words.listen_again}",
    )
    :near_middle => (
      "This string is near the middle one, but the three won't test clean yet.",
      "Check the other outer string, or get this one closer.",
    )
    :unison_is_clean =>
      ("That unison is clean.", "Go on to the other outer string, or back to the middle one.")
    :ready_to_grade => (
      "That's clean, and the pin is settled.",
      "Grade it, or get closer still. What's left is passed on to each note that's tuned from this one.",
    )
  }
}

fn what_to_expect() -> Text {
  aim = playing.aim else 0.0
  [rate] = playing.rates else return "Bring the beats to the pace of the aim."
  if aim.abs() < 0.005 { return coach_words.until_still }

  if rate * aim < 0.0 {
    return "It's on the wrong side of pure. The beats will slow to a stop, and then pick up toward the aim."
  }

  if rate.abs() > aim.abs() {
    "The beats will slow down toward the aim."
  } else {
    "The beats will speed up toward the aim."
  }
}
