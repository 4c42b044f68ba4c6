// The major thirds from the bottom up, which a tuner plays in turn to hear their beats quicken.
import ../bench
import ../rules/thirds { Third, figure_of, run }
import ../wording { held_text, rate_text }
import ./listen_button { ListenButton }

pub view Thirds() {
  live listed = run(bench.session)
  live reach = reach_for(@listed)

  if not @listed.is_empty() {
    <section class="panel thirds">
      <h2>"The run of thirds"</h2>
      <p>
        "On the middle strings, each major third should beat a little faster than the last, but even clean notes' small errors can add up to a stumble."
      </p>
      <ul>
        for third in @listed key third.lower { <Row third={third} reach={@reach}/> }
      </ul>
    </section>
  }
}

// The bars share one scale, from no beats to the fastest rate or aim in the list.
fn reach_for(all: [Third]) -> Int {
  rates = all.filter_map(it => it.rate) + all.map(it => it.aim())
  rates.map(rate => figure_of(rate).units).max() else 0
}

view Row(third: Third, reach: Int) {
  // Nothing in a row may save a change to the piano.
  claim never uses Storage.set

  <li class.is-out-of-step={third.is_out_of_step}>
    <b>{held_text(third.keys())}</b>
    <span class="figures">
      <span class="rate">
        if third.rate is some(rate) { {rate_text(rate, third.keys())} } else { "—" }
      </span>
      " "
      <small>"Aim "<span class="aim">{rate_text(third.aim(), third.keys())}</span></small>
    </span>
    if third.rate is some(rate) {
      share = 100.0 * F64(figure_of(rate).units) / F64(reach)
      <div class="bar" aria-hidden="true"><div style.width="{share.round_to(1)}%"></div></div>
    } else {
      <small class="muted">{muted_text(third)}</small>
    }
    if third.is_out_of_step { <strong>"Out of step"</strong> }
    <ListenButton lower={third.lower} upper={third.upper}/>
  </li>
}

fn muted_text(third: Third) -> Text {
  muted = [third.lower, third.upper].filter(it => bench.session.piano.wire(it, :middle).is_muted)
  if muted.size == 1 {
    "{muted[0].label}'s middle string is muted"
  } else {
    "Both middle strings are muted"
  }
}
