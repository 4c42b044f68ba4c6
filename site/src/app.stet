// Tuning by Counting Beats: a piano to practice on.
import widgets/dialog
import widgets/tooltips
import ./sound
import ./speaker { Speaker, WebAudio }
import ./views/instrument { Instrument }
import ./views/job { Job }
import ./views/lever { Lever }
import ./views/masthead { Masthead }
import ./views/scope { Scope }

with Speaker = WebAudio {}

view Page() {
  <main class="dark workshop">
    <Masthead/>
    <div class="bench"><Job/><Scope/><Lever/></div>
    <Instrument/>
    <dialog.ConfirmDialog/>
    <tooltips.Tooltips/>
  </main>
}
