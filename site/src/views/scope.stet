// What's being played, and how fast it beats.
import ../bench
import ../counting
import ../playing
import ../wording { heard_text, held_text, rate_text }
import ./ladder { Ladder }
import ./trace { Trace }

pub view Scope() {
  <section id="beats" class="panel scope" aria-label="The beats">
    <header>
      <hgroup>
        <h2>{held_text(playing.held)}</h2>
        <p>{description()}</p>
      </hgroup>
      <Figures/>
    </header>
    <Trace/>
    <Ladder/>
    <Count/>
  </section>
}

fn description() -> Text {
  if playing.held == :nothing { return "Hold two keys, or a key and the fork." }
  if playing.voices.is_empty() { return "Every string is muted." }
  if playing.voices.size == 1 { return "One tone has nothing to beat with." }
  interval = playing.sounding.interval() else return "No low partials of these two meet."
  if playing.rates.size > 1 { return "{playing.rates.size} beats are tangled together." }
  if interval == :unison { return "A unison." }
  article = if interval is :octave | :fork_octave { "An" } else { "A" }
  "{article} {interval.label}. Partials {interval.lower_partial} and {interval.upper_partial} meet."
}

view Figures() {
  <dl class="figures">
    if playing.aim is some(aim) {
      <div><dt>"Aim"</dt><dd class="aim">{rate_text(aim, playing.sounding)}</dd></div>
    }
    <div>
      <dt>"Beats a second"</dt>
      <dd class="rate">
        if bench.is_by_ear { "?" } else { {heard_text(bench.session.piano, playing.held)} }
      </dd>
    </div>
  </dl>
}

view Count() {
  <div class="count">
    <button disabled={not counting.can_count} on.click={counting.tap(event.time_stamp)}>
      "Tap the beat"
    </button>
    <p>{count_text()}</p>
  </div>
}

fn count_text() -> Text {
  watch = counting.watch
  if watch.taps == 0 {
    return "Tap as each swell reaches the lamp, to time it yourself."
  }

  rate = watch.rate() else return "Counting…"
  "You counted {watch.beats().with_noun("beat", "beats")} in {watch.seconds().to_fixed(1)} s, which is {rate.to_fixed(2)} a second."
}
