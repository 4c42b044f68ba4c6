# Tuning by Counting Beats

This is a practice piano for a beginning tuner, who needs hours of work that no piano's owner would
allow. You tune one octave, the thirteen notes from F3 to F4. A debrief then shows where each of
your errors began, and which later notes inherited it.

It's a web page with no server, written in Stet. Your work is kept in the browser, even through a
crash, until you ask for a new piano.

## The words that it uses

- A string rings at several frequencies at once, which are called **overtones** or **partials**.
- When an overtone of one string nearly agrees with one of another, the sound swells and fades. Each
  swell is a **beat**. The further apart the two are, the faster they beat.
- A **cent** (¢) is a hundredth of a semitone, which is the step from one key to the next. A string
  is **sharp** if it's too high, **flat** if it's too low, and **true** if it's just right.
- Two notes make an **interval**, such as a third, a fourth or a fifth. It's **pure** if it doesn't
  beat, and otherwise **wide** or **narrow**. The **aim** is the rate at which it would beat if both
  notes were true.
- Each note has three strings, and together they're its **unison**. Its **spread** is the highest of
  the three less the lowest. A **mute** silences one string, and the **felt strip** mutes the two
  outer strings of every note.
- Each string is wound on a **pin**, which you turn with the **lever**. A pin **twists** before it
  turns, and a **hard blow** on the key springs it back, unless you've **settled** it.
- A note's middle string is tuned from a **reference**, which is the tuning fork or a note that you
  have already graded.
- The **bench** is the screen where you work. Its **trace** draws the swells that are coming, and
  its **lamp** glows with each one as you hear it.

## Running it

You need Stet, and Node 22.15 or later. Run this from the project's top, and then open
http://127.0.0.1:8080.

    stet run --watch

### Your first note

Every new piano is out of tune in its own way, but these steps work on all of them. If you've been
here before, first press "New piano" and "Start again", and see that "By ear" is off.

1. The page says "Tune A3 from the fork", and the coach under that says "Mute the outer strings."
   Press "Lay the felt strip". That leaves one beat, between A3's middle string and the fork. To
   hear it, press "Turn sound on".
2. The coach says to raise the pitch or to lower it. Press "+1.0¢" to raise it, or "−1.0¢" to lower
   it, until the coach's bold line changes. The beats slow down as you get near.
3. From here on, use "+0.1¢" when it says to raise, "−0.1¢" when it says to lower, and "Settle" when
   it says to settle. Stop when it says "That's clean, and the pin is settled."
4. Press "Test blow and grade". The page asks "Grade A3?", so press "Grade it".
5. The grade is "Clean", and the page says "The middle pin held under the test blow." and "1 of 13
   notes graded". The figure beside "New here" is your error, which is at most 0.3¢ either way.

### The rest of the octave

Press "Next: D4", and set each middle string in the same way, until its beats match the aim. Then
tune each unison, by bringing its outer strings to the middle one, and test it with all three open.
The octave is set when every note has a grade and every unison has a result. Last, open the debrief
and check the run of thirds, in which each should beat a little faster than the one below.

"How to tune" has a short lesson and the keyboard's shortcuts. "By ear" hides the bench's rate and
the coach's directions, so that you tap along and time the beats yourself. You can also choose your
own references, and hold any two keys as a check.

## Its rules, and how far each is checked

What's **proved** holds for every input. What's **only tested** has been tried on chosen or random
examples. The proofs cover the rules, and not the screen. So it's only tested that each button calls
the right rule, and that each figure, word and drawing shows the rule's answer, unless a line below
says more. The plain paragraphs give this page's own choices, where SPEC.md was silent, and they too
are only tested unless a line says that they're proved.

### Beat rates come from the open strings' current overtones

True pitch is equal temperament, which has twelve equal semitones, from a fork at 440 Hz. It's
stretched a little, because stiff strings have sharp overtones. Held notes don't die away, and the
partials that meet are played louder than a piano's.

You can hold two keys, or a key and the fork. A third lets go of the one that's been held longest,
even if the third is muted, and the heading names a held key even if it's wholly muted. The bench's
aim is for the keys that sound, so it's 0.00 for one key, and there's none if every string is muted.
An aim is never a reading of the strings.

- It's proved that the strings that sound are exactly the open strings of the held keys, at their
  present pitches.
- It's proved that if the sounding notes have overtones that meet, every two of their strings make
  one beat, and so does each with a sounding fork. Its rate is the difference between the two
  overtones. If none meet there's no rate, even if a key's own strings are beating.
- It's proved that the overtones that are picked for two notes are within 1% of each other in the
  textbook's equal temperament. None are picked only if no two of their first six are that close.
- It's proved that muted strings contribute nothing. Nothing that's done to one, short of taking out
  its mute, changes which strings sound, any rate, or the figure under "Beats a second". Holding a
  key whose strings are all muted, alone or with one other, changes neither which overtones beat,
  nor any rate, nor the bench's aim.
- Each overtone's frequency is only tested, at every pitch, against figures that were worked out
  separately. So are the aim, how the rates become the figure that's shown, and which overtones are
  picked for an octave or a fifth, where more than one pair would do.

### Your own count comes from your taps

"You counted" is no reading of the strings, and it's dropped when a sounding string changes. A tap
begins a new count after any of these gaps, so that a rest or a missed swell doesn't spoil it. All
of this is only tested.

- The count has two taps or more, and the gap is over one and a half times its average gap so far,
  going by whole milliseconds.
- The gap is longer than both 8 seconds and two of the fastest beat that's sounding.
- The gap is longer than 90 seconds.

### A twisted pin springs back under a hard blow, unless it has been settled

Settling keeps three quarters of a pin's twist, so it takes a round or two to land on a pitch.

You can nudge the lever or drag it. A finger has to slide 16 pixels sideways before the lever moves,
so that scrolling the page from there turns no pin. The lever follows one finger at a time, and a
drag that's interrupted leaves the pin where it had got to.

- It's proved that a hard blow moves each of a note's three pins back by exactly its twist, so a pin
  with no twist stays where it is. Settling leaves no twist.
- It's proved that a turn moves a string by just the amount that's asked for, but stops at 25 cents
  from true, and that a graded note's middle pin doesn't turn.
- It's proved that turning, settling, a blow, a mute and the strip each change what they're aimed
  at, and no other pin, mute or grade.
- It's only tested that turning and settling can reach any pitch in that range.

### Each note is graded once, after a firm test blow

A reference is the fork, for A3, or any graded note that's a third, a fourth, a fifth, a major sixth
or an octave away. Its middle string is the one that counts. A note is clean if it adds at most 0.3
cents to its reference's error, close up to 1 cent, and off beyond that. Grading locks only its
middle pin. The spring-back in a grade is that pin's alone, and the page says so.

- It's proved that those are exactly the references that are allowed and offered, and exactly the
  limits. The next note in the usual order always has a reference.
- Once you've worked a note's middle pin, it keeps the reference that was shown until you choose
  another. Only the "From" buttons do that, and holding keys of your own doesn't. It's proved that
  grading other notes doesn't change it.
- It's proved that on one piano no note has two grades, no grade is changed or withdrawn, and no
  graded note's middle pin moves. A grade is of the pitch that's left when the twist is gone.
- It's proved that grading is refused just when the note is already graded, its reference isn't
  allowed, or the middle string of either is muted. The reasons that are given for an ungraded note
  name a missing reference and each of those muted strings, and there are none if it can be graded.
- It's proved, of the whole page, that no note is graded until you've said yes to a question that
  names it. So "Test blow and grade" and the G key both always ask. It's only tested that no
  shortcut counts as a yes.
- The compiler checks that only a first visit and "New piano" can make a new piano.
- It's only tested that "New piano" asks first, and that a grade or a new piano is dropped, with a
  message, if another tab has changed anything since you asked for it.

### An inherited error is reported separately from a new one

- It's proved that a note inherits its reference's graded error, or nothing from the fork. That and
  its new error add up to its whole error, and its grade goes by the new error alone.
- It's proved that a note's chain runs from the fork to it, one reference at a time, and that the
  new errors along it add up to the note's whole error. No note has a larger new error than the one
  that's named as the largest.
- It's proved that a later note inherits an error just when its chain passes through the note where
  that began, and neither that note nor any between them ended true. So an error that's only partly
  canceled, or overshot, carries on. The notes that inherited it are listed in the order of work,
  and it's called canceled at just those that ended exactly true.
- It's proved that the pairs where the circle closes are exactly the graded fourths and fifths in
  which neither note was tuned from the other. Each has the difference of its notes' errors, and the
  worst is first.
- The counts and figures in the debrief's summary are only tested.

### A unison is tuned after its middle string, and tested apart from the grade

Only a graded note has the unison's panel, under the lever, and a unison's state on its key. The
summary counts clean unisons out of the graded notes.

- It's proved that a result belongs to a graded note, was taken after a hard blow with all three
  strings open, and is true of their pitches now. It goes just when an outer string's pitch changes,
  and only another test brings one back.
- It's proved that a test is refused just when the note is ungraded or one of its strings is muted.
  It then gives no blow, and changes nothing.
- It's proved that no turning, settling, blow, mute or test on a graded note moves any middle pin,
  or gives, changes or withdraws a grade.
- It's proved that a unison is clean just when no two of its strings are over 0.3 cents apart, and
  off just when two are over 1 cent apart. An outer string's inherited and new errors add up to its
  whole error, and what it inherited makes no difference to the spread or the verdict.
- It's proved that "Next" picks an ungraded note's middle pin, or else the left pin of the lowest
  untested note. It has none to pick just when every note has a grade and a result.
- It's only tested that an untested unison shows no figures.

### The coach says what to do next

It speaks in one way before a note's grade, and in another after it. After a unison's result that's
close or off, it goes on helping with that unison, though "Next" passes it by.

- It's proved that if the coach calls a middle string ready, grading it would succeed and say clean.
- It's proved that if it calls an ungraded note's unison clean, a hard blow leaves all three
  strings, muted or not, within 0.3 cents of each other. So if you turn and settle nothing more, it
  tests clean. It says that a string is near the middle one, but the three won't test clean yet,
  only when both are so.
- It's proved that with the lever on an outer pin, it says to settle the middle pin first just when
  that's twisted, by ear too.
- Before a grade, it's only tested that following it gets you to a clean note or a clean unison.
- After a grade, it's proved that if it says to test, the result will be clean. Unless you're going
  by ear, following it always gets there, from any pitches, twists and mutes, if you turn a tenth of
  a cent at a time. Starting with whole cents is only tested.
- It's proved that by ear it never says which way to turn, or when to stop or to test. After a
  grade, no pitch or twist changes its advice by ear, except that it moves on from a clean result.

### The run of thirds marks a stumble, and changes nothing

A row keeps its aim whatever is muted. If one of its middle strings is muted, it has no rate, bar or
mark, and says which string that is.

- It's proved that the run has exactly the major thirds whose two notes are graded, once each, from
  the bottom up. A third's rate comes from its middle strings' current overtones, whatever the outer
  strings are doing, and it has none just when one of those two is muted.
- It's proved that a third is marked out of step just when the third a semitone lower is listed,
  both have a figure, and its own is no higher. So a run whose figures all rise has no mark. It's
  only tested that the figures are compared as they're shown, to two places and whether wide or
  narrow.
- The compiler checks that neither a row nor a "Listen" button can change a pin, mute, grade or
  unison result. It's only tested that opening the debrief changes none of them.

### Saved work is checked as it's read

Saved work is set aside if a note has two grades, a reference isn't allowed, or the figures of a
grade or a result don't fit its pins and references. The page then says so.

Saving isn't proved. The rules above hold for a piano as it's worked on, but no proof stops the page
from saving an older copy over it. It's only tested that earlier versions' work still opens.

### The drawings stay readable

- "Listen", in either of the debrief's lists, opens the bench with the pair's name, its figures and
  the trace of its beats in the window.
- The lamp holds steady for beats faster than three a second. If the device asks for reduced motion,
  the lamp and the trace both stand still.
- The drawings under "Unisons" share one scale, which reaches the furthest tested string. The bars
  in the run of thirds share one too, from no beats to the fastest rate or aim that's listed.
- The chart of errors gives each side of true at least an eighth as much room as the other, so that
  its labels stay apart. Where the table of grades won't fit, as on a phone, each row is a card.

## Limits

- Stet's pages are experimental, and this one has been tried only in Chromium. Touch has been tried
  only as Chromium simulates it. The sound is tested, but nobody has listened to it.
- A browser has no lock on its storage, so if two tabs save within a few milliseconds, one change
  may be lost.
- Damaged work from an early version is passed over without a word. If today's save is damaged, an
  early version's piano can come back.
- With forced colors, the debrief's bars, its color keys and the twist gauge vanish.
- With reduced motion, the page still says to tap along to a lamp that stands still.
- After a click on "Bench", the arrow keys move between the tabs, and turn no pin.
- A press on "Grade it" is a yes wherever that opens, and on a phone it can open over the button
  that asked.
- A short rest straight after the first tap can't be told from a slow beat, and is counted as one.
- Before a grade, the coach's advice on mutes depends on the outer strings' pitches, even by ear. So
  it can give away whether one of them is in tune.
- "Where the circle closes" shows only its worst three pairs, and doesn't say so. Other pairs may be
  out too.
- A muted middle string can hide a stumble in the run of thirds. With no figure to compare, the
  third a semitone above isn't marked either.
- "Listen" leaves the mutes alone. With outer strings open, the bench has their beats too, and so
  doesn't show the row's own figure.

## The code

    stet test           # runs the tests, some of which need Chromium
    stet prove          # proves the claims
    slow/browser.py     # times two pairs' beats in Chromium's sound, and kills it to see what's kept
    slow/planted.py     # plants 43 mistakes in a copy of the page, to see that the tests notice

**site/src/rules** has the model and its claims, with no vars or views. Start at session.stet.

| Files | What they're about |
|-|-|
| notes, overtones, pin, piano | They describe the instrument. |
| session, and its parts in session/ | They hold the work done on one piano, with a part for each kind of work. |
| sitting | It adds where the tuner had got to, and is what's saved. |
| grades, unison | They say what a grade and a unison's result record, and judge them. |
| held, ringing, beats, aims | They lead from the held keys to the strings that ring, their beats and the aim. |
| silence | It proves that muted strings contribute nothing. |
| coach_before_grade, coach_after_grade | They decide what the coach says. |
| chain, thirds | They work out the debrief. |
| stopwatch, pulse, timbre | They time the tuner's taps, and shape the trace and the sound. |

**site/src** has the page's state. app.stet lays out the page, and has the claims about all of it.

| Files | What they're about |
|-|-|
| saving | It keeps the sitting in the browser, and reads early versions' work. |
| bench | It has the note in hand, and works the lever, the mutes and the blows. |
| questions | It asks before a grade or a new piano, and then carries that out. |
| playing | It decides which keys are held, and has what can be heard of them. |
| sound, speaker | They switch the sound, and drive the loudspeaker. |
| screens | It moves between the bench and the debrief, and scrolls. |
| commands, counting, wording | They have the shortcuts, the count of the beats, and how figures are worded. |

**site/src/views** has a file for each part of the screen, with its styles beside it.

A file's tests are beside it, in a .tests file of the same name. They share the pianos in
rules/samples.tests, and the ways to open and work the page in browsing.tests. The page's tests work
the lever by mouse, finger and keyboard. They read back the figures, the trace, the debrief's
drawings and its table, and what's sent to the loudspeaker, and check that it all fits a phone.
model.tests takes random steps on three notes, on the page and in a plain model. That model and the
spec functions repeat the code on purpose, so that one slip can't change both.

The page uses Stet's look, icons, dialog, tabs, toasts, tooltips, shortcuts and data table. A grade
or a spring-back isn't a toast, because it should stay on screen beside the thing that it's about.
"Unisons" and "The run of thirds" are plain lists and not data tables, because each has one fixed
order, and the table would turn each drawing's row into a tall card on a phone.
