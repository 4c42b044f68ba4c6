# Reviews

## 2027-01-09, of commit 0463e4f

One small bug. I found no wrong rate, grade, heir or mark, and no way to lose good work unwarned.

### What I tried

All of it was on the page itself, in Chromium. I didn't listen to the sound.

- 4,200 random steps over all thirteen notes, with reloads, free choice of references and pitches at
  the lever's limits. Every rate, refusal, grade, unison result, heir and third matched a model that
  I wrote separately.
- The ticket's cases 2 to 6, and following the coach from −25¢ to a reference at +25¢.
- Double clicks, double taps and a second Enter on Next, double clicks on the grade and "Listen",
  shortcuts with modifiers, a drag far off the lever, and sorting the table of grades.
- Two tabs grading one note, a killed browser, full storage, and saved work that was cut short.
- The debrief at 360 and 1280 pixels wide, and reduced motion.

### Bugs

1. **Damaged work from an early version is passed over without a word.**
   - Input: in a fresh profile, put a sitting under the localStorage key `sitting`, where versions
     before 067536f saved it. Give it five grades and a second copy of A3's, or cut off its last 30
     characters. Open the page.
   - Right answer: "Your saved work couldn't be read, so it has been set aside." README.md says that
     the page says so, and it does for the same sitting under today's key.
   - What it did: it showed a new piano, with "0 of 13 notes graded" and no message. The undamaged
     sitting opens with its five grades.
   - I damaged the text by hand, and know of no way for an early version to have written it.

### For the owner to decide

Each of these looks deliberate or is already known, but could hinder a learner.

1. **"Listen" opens the bench with the beats out of sight.** At 360 by 740, "Listen" on C4 with E4
   leaves the rate 596 pixels above the window. What shows is the piano and the unison panel of
   another note, with no trace or pair's name. At 1280 by 720 the rate is 46 pixels above it.
2. **With the outer strings open, "Listen" doesn't show the row's figure.** With C4 at +1.5¢ and
   every unison perfect, the row says 8.61 wide, and the bench says "0.00 to 8.61" and "15 beats are
   tangled together". That's the usual state of a finished octave, since a unison is tested open.
3. **A muted middle string hides stumbles.** In the ticket's case 4, mute C4's middle string, and
   both "Out of step" marks go. One is on A3 with C♯4, whose row gives no reason. This is the open
   question in README.md.
4. **"Where the circle closes" shows only its three worst pairs, and doesn't say so.** The usual
   order has just three. With every note tuned by a third, a sixth or the octave there are fourteen,
   and in my run a pair that was 3.5¢ out was left off.
5. **Before a grade, the coach can say "That unison is clean" of one that will test as close.** With
   A3 true, its left string at +0.3¢ and its right at −0.3¢, it says so on both pins. Grade and test
   it: close, with a spread of 0.6¢.
6. **By ear, the coach on an ungraded note gives away whether an outer string is in tune.** With all
   three open and the lever on the left pin, it asks to mute the right string at −0.4¢ from the
   middle one, but not at −0.3¢.
7. **With reduced motion, the page still says "Tap as each swell reaches the lamp",** though the
   trace and the lamp stand still. By ear with the sound off, there's then nothing to tap along to.
