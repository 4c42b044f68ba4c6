// A short lesson, and the list of shortcuts.
import widgets/dialog
import widgets/shortcuts
import ../commands
import ../rules/grades { clean_limit, close_limit }
import ../wording { cents }

pub view Help(on.close) {
  <dialog.Dialog class="help" aria-label="How to tune" on.close={on.close()}>
    <header>
      <h2>"How to tune"</h2>
      <button on.click={on.close()}>"Close"</button>
    </header>
    <div class="pages">
      <div>
        <p>
          "A string rings with a ladder of overtones, called partials. When a partial of one string nearly agrees with one of another, the two swell and fade together. Those are beats, and a tuner sets each note by timing them."
        </p>
        <ol>
          <li><b>"Mute "</b>"the outer strings, to leave one for each key."</li>
          <li>
            <b>"Turn "</b>
            "the pin until the beats match the aim. A pure interval has no beats. Fourths should be a little wider than that and fifths a little narrower, and the two sides sound alike, so mind which you're on."
          </li>
          <li>
            <b>"Settle "</b>
            "the pin. It twists before it turns, and a hard blow shakes any twist out. Settling keeps three quarters of it. Or pull past the pitch, and ease back until there's none."
          </li>
          <li>
            <b>"Grade "</b>
            "the note. It gets a test blow and one grade, and can then be a reference for others. That locks its middle pin, but not the outer two."
          </li>
          <li>
            <b>"Tune the unison, "</b>
            "once the middle strings are set, or sooner if you like. Mute one outer string, turn the other until it stops beating with the middle one, and settle it. Then swap."
          </li>
          <li>
            <b>"Test the unison "</b>
            "with all three strings open, as often as you like. It gets a hard blow, and the result stands until an outer string's pitch changes."
          </li>
        </ol>
        <p>
          "A cent (¢) is a hundredth of a semitone. A note is clean if it adds no more than {cents(clean_limit)} to its reference's error, and close up to {cents(close_limit)}. A unison has the same limits on its spread, the highest of its three strings less the lowest. That never changes the note's grade."
        </p>
        <p>
          "To time a beat yourself, tap once at each swell. A rest or a missed swell starts a new count."
        </p>
        <p>
          "Check the octave by its run of thirds, in the debrief. From the bottom up, each major third should beat a little faster than the last."
        </p>
        <p>
          "For more practice, choose other references, or go by ear. You can also tune a note's outer strings before you grade it."
        </p>
      </div>
      <shortcuts.Sheet commands={commands.at_bench()}/>
    </div>
  </dialog.Dialog>
}
