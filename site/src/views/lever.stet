// A close view of the pin that's being tuned, with the ways to move it.
import icons { Icon }
import ../bench
import ../rules/pin { Turn }
import ../wording { cents, sharp_or_flat, signed_cents }

// The lever is geared down, so that a hand can move it by a tenth of a cent.
const units_per_tenth = 2.0
const degrees_per_tenth = 0.25
const width = 280.0

pub view Lever() {
  <section class="panel lever" aria-label="The lever">
    <h2>"{bench.note.label}, {bench.side.name} pin"</h2>
    <Handle key={(bench.note, bench.side)} is_locked={bench.is_locked}/>
    <fieldset aria-label="Move the pin">
      <div class="nudges">
        <Nudge amount={-10}/><Nudge amount={-1}/><Nudge amount={1}/><Nudge amount={10}/>
      </div>
      <TwistGauge/>
      <div class="strokes">
        <button disabled={bench.is_locked} on.click={bench.work_pin(:settle)}>
          <Icon name={icons.vibrate}/>"Settle"
        </button>
        <button on.click={bench.strike_hard()}><Icon name={icons.hammer}/>"Hard blow"</button>
      </div>
    </fieldset>
  </section>
}

view Nudge(amount: Turn) {
  <button
    aria-label="{if amount < 0 { "Lower" } else { "Raise" }} {cents(amount)}"
    disabled={bench.is_locked}
    on.click={bench.work_pin(:turn(amount))}
  >
    {signed_cents(amount)}
  </button>
}

// A finger on the lever may only be scrolling the page, and the browser takes about this many
// pixels to tell. So it has to slide that far sideways before the pin moves.
const finger_slack = 16.0

// `x` is where the pointer was when it last moved the pin, and `y` is where it went down.
data Drag { pointer: Int, x: F64, y: F64, has_slack: Bool }

view Handle(is_locked: Bool) {
  var drag: Drag? = none

  // The lever belongs to the first pointer that takes it, until that one lets go.
  fn grab(event: PointerEvent) {
    if event.button != 0 or (@drag is some(held) and held.pointer != event.id) { return }
    @drag = Drag {
      pointer: event.id,
      x: event.client_x,
      y: event.client_y,
      has_slack: event.touch or event.pen,
    }
  }

  fn let_go(event: PointerEvent) {
    if @drag?.pointer == event.id { @drag = none }
  }

  fn pull(event: PointerEvent) {
    var held = @drag else return
    if event.id != held.pointer { return }
    if held.has_slack {
      sideways = event.client_x - held.x
      if sideways.abs() <= max(finger_slack, (event.client_y - held.y).abs()) { return }
      held = Drag {
        ..held,
        x: held.x + sideways.clamp(-finger_slack, finger_slack),
        has_slack: false,
      }
    }

    pixels_per_tenth = units_per_tenth * event.width / width
    amount = ((event.client_x - held.x) / pixels_per_tenth).trunc().to_int_clamped(-500, 500)
    @drag = Drag { ..held, x: held.x + F64(amount) * pixels_per_tenth }
    if amount != 0 { bench.work_pin(:turn(amount)) }
  }

  // The angles are measured from how the pin was found, so they don't give true pitch away.
  pin = bench.wire.pin

  <svg
    class="handle"
    viewBox="-140 -118 {width} 150"
    role="img"
    aria-label="The tuning lever"
    class.is-locked={is_locked}
    on.pointerdown={grab(event)}
    on.pointermove={pull(event)}
    on.pointerup={let_go(event)}
    on.pointercancel={let_go(event)}
  >
    <path class="sweep" d="M -104 -20 A 106 106 0 0 1 104 -20"/>
    <text x="-108" y="2">"♭"</text>
    <text x="108" y="2">"♯"</text>
    if not is_locked { <text class="hint" x="-84" y="24">"Drag sideways"</text> }
    <circle class="bushing" r="25"/>
    <path
      class="foot"
      d="M 0 0 V -112"
      style.rotate="{F64(pin.foot - pin.found_at) * degrees_per_tenth}deg"
    />
    <g class="head" style.rotate="{F64(pin.pitch - pin.found_at) * degrees_per_tenth}deg">
      <rect class="shank" x="-4" y="-56" width="8" height="56"/>
      <path class="grip" d="M -6 -50 L -10 -98 A 10 12 0 0 1 10 -98 L 6 -50 Z"/>
      <rect class="ferrule" x="-7" y="-54" width="14" height="8" rx="2"/>
      <circle class="shank" r="14"/>
      <rect class="square" x="-6" y="-6" width="12" height="12" rx="1"/>
    </g>
  </svg>
}

// A tuner feels twist through the lever. Here it's a bar that fills as far as the pin can twist.
view TwistGauge() {
  live share = 50.0 * F64(bench.wire.pin.twist()) / F64(bench.wire.pin.grip)

  <div class="twist" class.is-twisted={not bench.wire.pin.is_settled()}>
    <div class="gauge">
      <div style.left="{50.0 + min(@share, 0.0)}%" style.width="{@share.abs()}%"></div>
    </div>
    <p>{twist_text()}</p>
  </div>
}

fn twist_text() -> Text {
  if bench.is_locked { return "Graded, so it stays as it is" }
  pin = bench.wire.pin
  if not pin.is_settled() { return "Twisted {sharp_or_flat(pin.twist())}" }
  match bench.sprang {
    none => "No twist in the pin"
    some(0) => "It held"
    some(moved) => "It sprang back {sharp_or_flat(moved)}"
  }
}
