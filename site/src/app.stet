// Tuning by Counting Beats: a piano to practice on.
import ./views/instrument { Instrument }
import ./views/lever { Lever }
import ./views/scope { Scope }

view Page() {
  <main class="dark workshop">
    <header><h1>"Tuning by Counting Beats"</h1></header>
    <div class="bench"><Scope/><Lever/></div>
    <Instrument/>
  </main>
}
