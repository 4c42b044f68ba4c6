// Tuning by Counting Beats: a piano to practice on.
import widgets/dialog
import widgets/tabs
import widgets/tooltips
import ./bench
import ./commands
import ./sound
import ./speaker { Speaker, WebAudio }
import ./views/debrief { Debrief }
import ./views/instrument { Instrument }
import ./views/job { Job }
import ./views/lever { Lever }
import ./views/masthead { Masthead }
import ./views/scope { Scope }

with Speaker = WebAudio {}

view Page() {
  <main class="dark workshop" on.keydown={commands.press(event)}>
    <Masthead/>
    <tabs.Panel id="screens">
      match bench.screen {
        :bench => <div class="bench"><Job/><Scope/><Lever/><Instrument/></div>
        :debrief => <Debrief/>
      }
    </tabs.Panel>
    <dialog.ConfirmDialog/>
    <tooltips.Tooltips/>
  </main>
}
