# Reviews

## 2027-01-09, of commit 0463e4f

One small bug. I found no wrong rate, grade, heir or mark, and no way to lose good work unwarned.

### What I tried

All of it was on the page itself, in Chromium. I didn't listen to the sound.

- 4,200 random steps over all thirteen notes, with reloads, free choice of references and pitches at
  the lever's limits. Every rate, refusal, grade, unison result, heir and third matched a model that
  I wrote separately.
- The ticket's cases 2 to 6, and following the coach from −25¢ to a reference at +25¢.
- Double clicks, double taps and a second Enter on Next, double clicks on the grade and "Listen",
  shortcuts with modifiers, a drag far off the lever, and sorting the table of grades.
- Two tabs grading one note, a killed browser, full storage, and saved work that was cut short.
- The debrief at 360 and 1280 pixels wide, and reduced motion.

### Bugs

1. **Damaged work from an early version is passed over without a word.**
   - Input: in a fresh profile, put a sitting under the localStorage key `sitting`, where versions
     before 067536f saved it. Give it five grades and a second copy of A3's, or cut off its last 30
     characters. Open the page.
   - Right answer: "Your saved work couldn't be read, so it has been set aside." README.md says that
     the page says so, and it does for the same sitting under today's key.
   - What it did: it showed a new piano, with "0 of 13 notes graded" and no message. The undamaged
     sitting opens with its five grades.
   - I damaged the text by hand, and know of no way for an early version to have written it.

### For the owner to decide

Each of these looks deliberate or is already known, but could hinder a learner.

1. **"Listen" opens the bench with the beats out of sight.** At 360 by 740, "Listen" on C4 with E4
   leaves the rate 596 pixels above the window. What shows is the piano and the unison panel of
   another note, with no trace or pair's name. At 1280 by 720 the rate is 46 pixels above it.
2. **With the outer strings open, "Listen" doesn't show the row's figure.** With C4 at +1.5¢ and
   every unison perfect, the row says 8.61 wide, and the bench says "0.00 to 8.61" and "15 beats are
   tangled together". That's the usual state of a finished octave, since a unison is tested open.
3. **A muted middle string hides stumbles.** In the ticket's case 4, mute C4's middle string, and
   both "Out of step" marks go. One is on A3 with C♯4, whose row gives no reason. This is the open
   question in README.md.
4. **"Where the circle closes" shows only its three worst pairs, and doesn't say so.** The usual
   order has just three. With every note tuned by a third, a sixth or the octave there are fourteen,
   and in my run a pair that was 3.5¢ out was left off.
5. **Before a grade, the coach can say "That unison is clean" of one that will test as close.** With
   A3 true, its left string at +0.3¢ and its right at −0.3¢, it says so on both pins. Grade and test
   it: close, with a spread of 0.6¢.
6. **By ear, the coach on an ungraded note gives away whether an outer string is in tune.** With all
   three open and the lever on the left pin, it asks to mute the right string at −0.4¢ from the
   middle one, but not at −0.3¢.
7. **With reduced motion, the page still says "Tap as each swell reaches the lamp",** though the
   trace and the lamp stand still. By ear with the sound off, there's then nothing to tap along to.

## 2027-01-09, a second look, at commit 0d97caf

I found no new bug. The code hasn't changed, so the bug and the seven points above still stand.

### What I tried

I looked where the first review didn't, on the built page in Chromium. Nobody has listened to it yet.

- The sound. Over 1,200 random steps, a few from a second tab, the oscillators were always the open
  strings' overtones, as I worked them out separately. A hidden tab went silent and came back. The
  recorded sound beat at the rate shown for a unison and all six intervals.
- The lamp against the sound, through 320 nudges and a blow. They stayed in step, except as this
  machine's audio clock lost time.
- Real saves. I built seven earlier commits, graded ten notes in each, and opened that work in
  today's page. Each kept its ten grades and its headline.
- Blocked storage, which warns and still lets you grade. Also 40 quick reloads, a frozen tab, and
  going back to the page after another tab had graded a note.
- A key or a right click in the middle of a drag, a held Enter, Caps Lock, shortcuts under the help
  or on a disabled button, and a second press on the coach's and the dialogs' buttons.
- Both screens from 320 to 1920 pixels wide, with errors of 20¢. They fit from 340 up.
- By calculation, setting a pair as near to its aim as the lever allows always grades as clean,
  however far out the reference is.

### For the owner to decide

1. **A slow second press can give a final grade, with no question.** A quick double press is
   ignored, but one that the browser counts as two presses lands on "Test blow and grade". That
   asks only if the pin hasn't been moved.
   - On a first visit at 360 by 740, lay the strip and raise A3 by 0.1¢. Tap "New piano", and then
     "Cancel" twice, half a second apart. A3 is graded Off. Taps 0.35 seconds apart were ignored.
   - At 1280 by 800, nudge D4, go back and grade A3, and click "Next: D4" twice, 0.6 seconds apart.
     D4 is graded Off. The two buttons are in the same place on a phone too.
2. **Counting again after a short rest gives a wrong rate.** By ear, with A3 and D4 true, tap six
   swells exactly. It says 0.83 a second, which is right. Rest for 6 seconds and tap six more, and
   it says "11 beats in 18.0 s, which is 0.61 a second". Tuning by that figure would put a true D4
   about 0.4¢ sharp. It follows README.md's 8 seconds, but the page doesn't tell her to wait, and
   has no button to start a new count.
3. **In high contrast, the debrief's bars vanish.** With forced colors, the run of thirds has no
   bars, and "How the errors built up" is empty but for the chosen note, which loses its name. The
   color keys and the lever's twist gauge go too. The figures and "Out of step" stay.
4. **After a click on "Bench", the right arrow goes back to the debrief,** and doesn't raise the
   pin, since the row of tabs still has the focus.
5. **A piano that was thrown away can come back.** Open work that was saved before 067536f, start a
   new piano, and grade a note. If that save is then damaged, the page says so, but opens the old
   piano with its ten grades. Like the bug above, this needed damage by hand.
