// The coach's advice on a graded note's unison, in words and with the buttons that carry it out.
import ../bench
import ../playing
import ../rules/coach_after_grade { AdviceAfterGrade }
import ../rules/piano { Side }
import ../screens
import ./coach_words

pub view CoachAfterGrade() {
  (headline, detail) = words_for(bench.advice_after_grade)

  <div class="coach">
    <div class="saying">
      <p role="status"><strong>{headline}</strong></p>
      <p>{detail}</p>
    </div>
    <div class="offers">
      match bench.advice_after_grade {
        none => <PinButton side={:left}/>
        some(:change_pin(side)) => <PinButton side={side}/>
        some(:unmute(side)) => <button on.click={bench.set_mute(bench.note, side, false)}>
          {coach_words.unmute_button}
        </button>
        some(:mute(side)) => <button on.click={bench.set_mute(bench.note, side, true)}>
          "Mute the {side.name} string"
        </button>
        some(:play) => <button on.click={playing.toggle_job()}>"Play it alone"</button>
        some(:open_all) => <OpenButton/>
        some(:listen) => { <PinButton side={bench.side.opposite()}/><OpenButton/> }
        some(:move_on) => <button on.click={screens.go_to_next_note()}>"Move on"</button>
        some(:raise | :lower | :settle | :test_it) => {}
      }
    </div>
  </div>
}

view PinButton(side: Side) {
  <button on.click={bench.move_lever(bench.note, side)}>"Go to the {side.name} pin"</button>
}

view OpenButton() {
  <button on.click={bench.open_strings()}>"Open all three"</button>
}

fn words_for(advice: AdviceAfterGrade?) -> (Text, Text) {
  given =
    advice else return ("The middle string is set.", "Its outer strings can still be tuned to it.")
  match given {
    :unmute(side) => coach_words.unmute(bench.note, side)
    :mute(side) if bench.is_by_ear => (
      "All three strings are open.",
      "That's right for the test. To tune this string, mute the {side.name} one.",
    )
    :mute(side) => coach_words.mute(bench.note, side)
    :play => ("Play {bench.note.label} alone.", "A unison beats among one key's own strings.")
    :listen => (
      "Tune out the beats, by ear.",
      "Settle this pin, do the other string, and open all three to test.",
    )
    :raise => (coach_words.raise, coach_words.until_still)
    :lower => (coach_words.lower, coach_words.until_still)
    :settle => (coach_words.settle, coach_words.listen_again)
    :change_pin(side) => (
      "Now for the {side.name} string.",
      "This one agrees with the middle one, and its pin is settled.",
    )
    :open_all => ("Open all three strings.", "They agree, and the test has to hear them together.")
    :test_it => ("Now test the unison.", "All three agree, and their pins are settled.")
    :move_on => ("This unison is done.", "Its result stands until an outer string's pitch changes.")
  }
}
