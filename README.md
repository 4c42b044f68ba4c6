# Tuning by Counting Beats

A practice piano for a beginning tuner. You set one octave, F3 to F4, by timing the beats between
pairs of strings, and a debrief then shows where each error began and which notes inherited it. It's
a web page with no server, written in Stet. Stet's pages are experimental, and this one has been
tried only in Chromium.

    stet run --watch    # serves it at http://127.0.0.1:8080, and needs Node 22.15 or later
    stet test           # some of the tests need Chromium
    stet prove
    slow/browser.py     # times the beats in Chromium's sound, and kills it to see what's kept
    slow/planted.py     # plants mistakes in a copy of the page, to see that the tests notice

## Using it

A coach says what to do next, and "How to tune" has a short lesson and the keyboard's shortcuts.

1. **Mute** the outer strings, one at a time or with the felt strip.
2. **Turn** the pin, by dragging the lever or nudging it, until the beats match the aim.
3. **Settle** the pin, and listen again.
4. **Grade** the note. That locks its middle pin, and it can then be a reference for others.
5. **Tune each unison,** by bringing the outer strings to the middle one, and **test** it with all
   three open. The octave is set when every note has a grade and every unison has a result.
6. **Check** the run of thirds in the debrief. Each should beat a little faster than the last.

"By ear" hides the bench's rate and the coach's directions, so that you tap along and time the beats
yourself. You can also choose your own references, and hold any two keys as a check.
Your work is kept in the browser, even through a crash, until you ask for a new piano.

## The rules that it keeps

The proofs cover the rules, and not the screen. That each button calls the right rule, and that each
figure, word and drawing shows the rule's answer, is only tested, unless a line below says more.

**Beat rates come from the strings' current overtones, and muted strings contribute nothing.**
- Proved: the strings that sound are exactly the open strings of the held keys, at their present
  pitches.
- Proved: if the sounding notes have overtones that meet, every two of their strings make one beat,
  and so does each with a sounding fork. Its rate is the difference between the two overtones. If
  none meet there's no rate, even if a key's own strings are beating.
- Proved: the overtones that are picked for two notes are within 1% of each other in the textbook's
  equal temperament. None are picked only if no two of their first six are that close.
- Proved: nothing that's done to a muted string, short of taking out its mute, changes which strings
  sound, any rate, or the figure under "Beats a second".
- Proved: holding a key whose strings are all muted, alone or with one other, changes neither which
  overtones beat, nor any rate, nor the bench's aim.
- Only tested: each overtone's frequency, at every pitch, against figures that were worked out
  separately. So are the aim, how the rates become the figure that's shown, and which overtones are
  picked for an octave or a fifth, where more than one pair would do.

**A twisted pin springs back under a hard blow, unless it has been settled.**
- Proved: a hard blow moves each of a note's three pins back by exactly its twist, so a pin with no
  twist stays where it is. Settling leaves no twist.
- Proved: a turn moves a string by just the amount that's asked for, but stops at 25 cents from
  true. A graded note's middle pin doesn't turn.
- Proved: turning, settling, a blow, a mute and the strip each change what they're aimed at, and no
  other pin, mute or grade.
- Proved: if the coach calls an ungraded note's unison clean, a hard blow leaves all three strings,
  muted or not, within 0.3 cents of each other. So if you turn and settle nothing more, it tests
  clean. It says that a string is near the middle one, but the three won't test clean yet, only when
  both are so. That following it gets you to a clean unison is only tested.
- Proved: with the lever on an outer pin, the coach says to settle the middle pin first just when
  that's twisted, by ear too.
- Only tested: that turning and settling can reach any pitch in that range.

**Each note is graded once, after a firm test blow.**
- Proved: on one piano, no note has two grades, no grade is changed or withdrawn, and no graded
  note's middle pin moves. A grade is of the pitch that's left when the twist is gone.
- Proved: grading is refused just when the note is already graded, its reference isn't allowed, or
  the middle string of either is muted. The reasons that are given for an ungraded note name a
  missing reference and each of those muted strings, and there are none if it can be graded.
- Proved: the references that are allowed and offered, and the limits for clean, close and off, are
  exactly those under "Where the brief was silent". The next note in the usual order always has a
  reference.
- Proved: if the coach calls a middle string ready, grading it would succeed and say clean. That
  following the coach gets you there is only tested.
- Checked by the compiler: only a first visit and "New piano" can make a new piano.
- Proved, of the whole page: no note is graded until you've said yes to a question that names it.
  So "Test blow and grade" and the G key both always ask. That no shortcut counts as a yes is only
  tested.
- Only tested: that "New piano" asks first, and that a grade or a new piano is dropped, with a
  message, if another tab has changed anything since you asked for it.

**An inherited error is reported separately from a new one.**
- Proved: a note inherits its reference's graded error, or nothing from the fork. That and its new
  error add up to its whole error, and its grade goes by the new error alone.
- Proved: a note's chain runs from the fork to it, one reference at a time, and the new errors along
  it add up to the note's whole error. No note has a larger new error than the one that's named as
  the largest.
- Proved: once you've worked a note's middle pin from a reference, grading other notes doesn't
  change that reference.
- Proved: a later note inherits an error just when its chain passes through the note where that
  began, and neither that note nor any between them ended true. So an error that's only partly
  canceled, or overshot, carries on. The notes that inherited it are listed in the order of work,
  and it's called canceled at just those that ended exactly true.
- Proved: the pairs where the circle closes are exactly the graded fourths and fifths in which
  neither note was tuned from the other, each with the difference of its notes' errors, and the
  worst first. The debrief shows only the first three, so other pairs may be out too.
- Only tested: the counts and figures in the debrief's summary.

**A unison is tuned after its middle string, and tested apart from the grade.**
- Proved: a result belongs to a graded note, was taken after a hard blow with all three strings
  open, and is true of their pitches now. It goes just when an outer string's pitch changes, and
  only another test brings one back.
- Proved: a test is refused just when the note is ungraded or one of its strings is muted. It then
  gives no blow, and changes nothing.
- Proved: no turning, settling, blow, mute or test on a graded note moves any middle pin, or gives,
  changes or withdraws a grade.
- Proved: a unison is clean just when no two of its strings are over 0.3 cents apart, and off just
  when two are over 1 cent apart. An outer string's inherited and new errors add up to its whole
  error, and what it inherited makes no difference to the spread or the verdict.
- Proved: "Next" picks an ungraded note's middle pin, or else the left pin of the lowest untested
  note. It has none to pick just when every note has a grade and a result.
- Proved, on a graded note: if the coach says to test, the result will be clean. Unless you're going
  by ear, following it always gets there, from any pitches, twists and mutes, if you turn a tenth of
  a cent at a time. Starting with whole cents is only tested.
- Proved: by ear, the coach never says which way to turn, or when to stop or to test. On a graded
  note, no pitch or twist changes its advice, except that it moves on from a clean result. That
  isn't so before a grade, when its advice on mutes depends on the outer strings' pitches.
- Only tested: that an untested unison shows no figures, and that earlier versions' work still
  opens.

**The run of thirds marks a stumble, and changes nothing.**
- Proved: the run has exactly the major thirds whose two notes are graded, once each, from the
  bottom up. A third's rate comes from its middle strings' current overtones, whatever the outer
  strings are doing, and it has none just when one of those two is muted.
- Proved: a third is marked out of step just when the third a semitone lower is listed, both have a
  figure, and its own is no higher. So a run whose figures all rise has no mark. That the figures
  are compared as they're shown, to two places and whether wide or narrow, is only tested.
- Checked by the compiler: neither a row nor its "Listen" button can change a pin, mute, grade or
  unison result. That opening the debrief changes none of them is only tested.

**Saving isn't proved.** The rules above hold for a piano as it's worked on, but no proof stops the
page from saving an older copy over it. A browser has no lock on its storage, so if two tabs save
within a few milliseconds, one change may be lost. Saved work is checked as it's read, and set aside
if a note has two grades, a reference isn't allowed, or the figures of a grade or a result don't fit
its pins and references. The page then says so.

**How the screen is tested.** Page tests work the lever by mouse, finger and keyboard, read back the
figures, the trace, the debrief's drawings and its table, and check that it all fits a phone.
site/src/model.tests takes random steps on three notes, on the page and in a plain model.

What's sent to the loudspeaker is tested, and slow/browser.py times its beats against the figure for
two pairs, but nobody has listened to it. Touch has been tried only as Chromium simulates it.

## Where the brief was silent

- The octave has thirteen notes with three strings each. True pitch is equal temperament from a fork
  at 440 Hz, stretched a little because stiff strings have sharp overtones.
- The aim is the rate that a pair would have if both notes were true. "You counted" comes from your
  taps, and is dropped when a sounding string changes. Neither is a reading of the strings.
- The bench's aim is for the keys that sound, so it's 0.00 for one key, and there's none if every
  string is muted. A row in the run of thirds keeps its aim whatever is muted.
- The heading names a held key even if it's wholly muted. Only two keys can be held, so a third,
  muted or not, lets go of the one that's been held longest.
- Once a count has two taps, a tap begins a new one if its gap is more than one and a half times the
  count's average gap so far, going by whole milliseconds. So a rest or a missed swell starts a new
  count. So does any gap that's longer than both 8 seconds and two of the fastest beat that's
  sounding, or longer than 90 seconds. A short rest straight after the first tap can't be told from
  a slow beat, and is counted as one. All of that is tested, and not proved.
- A reference is the fork, for A3, or any graded note that's a third, a fourth, a fifth, a major
  sixth or an octave away. Its middle string is the one that counts. Once you've worked a note's
  middle pin, it keeps the reference that was shown until you choose another. Only the "From"
  buttons do that, and holding keys of your own doesn't.
- A note is clean if it adds at most 0.3 cents to its reference's error, and close up to 1 cent.
  Grading locks only its middle pin. The spring-back in a grade is that pin's alone, and the page
  says so.
- Only a graded note has the unison's panel, under the lever, and a unison's state on its key. The
  summary counts clean unisons out of the graded notes.
- After a result that's close or off, the coach goes on helping with that unison, though "Next"
  passes it by.
- The drawings under "Unisons" share one scale, which reaches the furthest tested string.
- A third with a muted middle string has no rate, bar or mark, and its row says which string is
  muted. With no figure to compare, the third a semitone above it isn't marked either.
- The bars in the run of thirds share one scale, from no beats to the fastest rate or aim that's
  listed.
- "Listen", in either list, opens the bench with the pair's name, its figures and the trace in the
  window. It leaves the mutes alone, so with outer strings open the bench has their beats too.
- Settling keeps three quarters of a pin's twist, so it takes a round or two to land on a pitch.
- A finger has to slide 16 pixels sideways before the lever moves, so that scrolling the page from
  there turns no pin. The lever follows one finger at a time, and a drag that's interrupted leaves
  the pin where it had got to.
- The chart of errors gives each side of true at least an eighth as much room as the other, so that
  its labels stay apart. Where the table of grades won't fit, as on a phone, each row is a card.
- Held notes don't die away, and the partials that meet are played louder than a piano's.
- The lamp holds steady for beats faster than three a second. If the device asks for reduced motion,
  the trace stands still too.

## Limits

- Damaged work from an early version is passed over without a word. If today's save is damaged, an
  early version's piano can come back.
- With forced colors, the debrief's bars, its color keys and the twist gauge vanish.
- With reduced motion, the page still says to tap along to a lamp that stands still.
- After a click on "Bench", the arrow keys move between the tabs, and turn no pin.
- A press on "Grade it" is a yes wherever that opens, and on a phone it can open over the button
  that asked.

## The code

- site/src/rules has the model and its claims, with no vars or views. Start at session.stet.
- site/src/bench.stet has the page's state. The files beside it have the sound, the shortcuts and
  the tapping.
- site/src/views has a file for each part of the screen, with its styles and its tests.

The page uses Stet's look, icons, dialog, tabs, toasts, tooltips, shortcuts and data table. A grade
or a spring-back isn't a toast, because it should stay on screen beside the thing that it's about.
"Unisons" and "The run of thirds" are plain lists and not data tables, because each has one fixed
order, and the table would turn each drawing's row into a tall card on a phone.
