// The intervals that were never tuned directly, which a tuner plays last to check her work.
import ../bench
import ../rules/chain { Seam }
import ../wording { cents, held_text }
import ./listen_button { ListenButton }

const most_shown = 3

pub view Seams() {
  live worst = chain.seams(bench.session)

  if not @worst.is_empty() {
    <section class="panel seams">
      <h2>"Where the circle closes"</h2>
      <p>
        "You tuned neither note of these pairs from the other, so this is where errors can be heard."
      </p>
      <ul>
        for seam in @worst[..min(most_shown, @worst.size)] key (seam.lower, seam.upper) {
          <li>
            <span>
              <b>{held_text(:pair(:note(seam.lower), :note(seam.upper)))}</b>
              " is {excess_text(seam)}"
            </span>
            <ListenButton lower={seam.lower} upper={seam.upper}/>
          </li>
        }
      </ul>
    </section>
  }
}

fn excess_text(seam: Seam) -> Text {
  if seam.excess == 0 { return "just right" }
  if seam.excess > 0 { "{cents(seam.excess)} too wide" } else { "{cents(seam.excess)} too narrow" }
}
