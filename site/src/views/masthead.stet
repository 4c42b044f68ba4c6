// The title, and the controls that belong to no one note.
import icons { Icon }
import widgets/tabs
import ../bench { Screen }

pub view Masthead() {
  <header class="masthead">
    <h1>"Tuning by Counting Beats"</h1>
    <tabs.Tabs
      id="screens"
      aria-label="Screens"
      items={Screen.all}
      selected={bench.screen}
      on.select={bench.show(value)}
    >
      view label(screen) { {screen.label} }
    </tabs.Tabs>
    <div class="controls">
      <label class="by-ear" data-tip="Hide the beat rate and the coach's directions">
        <input
          type="checkbox"
          role="switch"
          checked={bench.is_by_ear}
          on.change={bench.set_by_ear(checked)}
        />
        "By ear"
      </label>
      <button class="sound" class.is-off={not bench.is_sound_on} on.click={bench.toggle_sound()}>
        if bench.is_sound_on {
          <Icon name={icons.volume_2}/>"Turn sound off"
        } else {
          <Icon name={icons.volume_x}/>"Turn sound on"
        }
      </button>
    </div>
  </header>
}
