// Tuning by Counting Beats: a piano to practice on.
import widgets/dialog
import widgets/tooltips
import ./views/instrument { Instrument }
import ./views/job { Job }
import ./views/lever { Lever }
import ./views/scope { Scope }

view Page() {
  <main class="dark workshop">
    <header><h1>"Tuning by Counting Beats"</h1></header>
    <div class="bench"><Job/><Scope/><Lever/></div>
    <Instrument/>
    <dialog.ConfirmDialog/>
    <tooltips.Tooltips/>
  </main>
}
