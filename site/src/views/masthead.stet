// The title, and the controls that belong to no one note.
import icons { Icon }
import widgets/tabs
import ../bench
import ../questions
import ../screens { Screen }
import ../sound
import ./help { Help }

pub view Masthead() {
  var shows_help = false

  <header class="masthead">
    <h1>"Tuning by Counting Beats"</h1>
    // The arrow keys move between the tabs here, and mustn't turn a pin as well.
    <tabs.Tabs
      id="screens"
      aria-label="Screens"
      items={Screen.all}
      selected={screens.screen}
      on.select={screens.show(value)}
      on.keydown={if event.key.starts_with("Arrow") { event.stop_propagation() }}
    >
      view label(screen) { {screen.label} }
    </tabs.Tabs>
    <div class="controls">
      <label class="by-ear" data-tip="Hide the beat rate and the coach's directions">
        <input
          type="checkbox"
          role="switch"
          checked={bench.is_by_ear}
          on.change={bench.set_by_ear(checked)}
        />
        "By ear"
      </label>
      <button class="sound" class.is-off={not sound.is_on} on.click={sound.toggle()}>
        if sound.is_on {
          <Icon name={icons.volume_2}/><span class="words">"Turn sound off"</span>
        } else {
          <Icon name={icons.volume_x}/><span class="words">"Turn sound on"</span>
        }
      </button>
      <button class="ghost" on.click={@shows_help = true}>
        <Icon name={icons.book_open}/><span class="words">"How to tune"</span>
      </button>
      <button class="ghost" on.click={questions.ask_for_new_piano()}>
        <Icon name={icons.piano}/><span class="words">"New piano"</span>
      </button>
    </div>
  </header>
  if @shows_help { <Help on.close={@shows_help = false}/> }
}
