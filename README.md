# The Passing Magnet

The Passing Magnet is a puzzle in a web page. Dozens of compass needles lie under glass, holding one
another in chains and whirls. You slide a spinning magnet over them, bending its course round iron studs,
and try to leave them as they're pictured in three slides or fewer. There are twelve levels on six tables,
a new puzzle each day, and free play, where you make a puzzle for a friend.

## Run it, and win a first puzzle

It's written in Stet, whose pages are experimental. Run this, and open http://127.0.0.1:8080.

    stet run --watch

1. The page opens on First Pass, and the tally says "19 of 59 match".
2. Set **Gate** to 7 o'clock and **Aim** to 15° left, and leave Gentle and Clockwise as they are. The white
   scuffs on the glass turn gold.
3. Press **Slide**, and wait for the needles to settle. All 59 match, and you've won Gold.

This plays the same game in a simulated browser. Each notch of aim is 5°, so -3 is 15° left.

```sh
stet eval site/src/app.stet <<'END'
tab = open_tab("/"); tab.type("Gate", "7"); tab.type("Aim", "-3"); tab.click("Slide"); tab.click("Skip ahead"); tab.texts(css(".tally, .medal"))
END
```

It prints `["59 of 59 match", "Gold"]`, and then all that the page shows.

These commands are for working on the game.

    stet test --scripts    # runs the tests, many of them in Chromium
    stet prove             # proves the claims
    stet release           # writes the site to site/dist

## What must always hold

- Every picture is what one to three recorded slides leave on its table, and differs from how that begins.
- No picture ever changes, whether it's a level's, a day's or a link's. So links and scores need no version.
- Where the needles come to rest depends on the slides alone, and not on the frame rate, skipping or undoing.
- A slide has no score until it has settled, which is five seconds after the magnet has gone.
- Watching never wins, and changes no try or best score.
- A puzzle's first win fixes its medal and its date for good.
- A click or tap, single or double, never costs more of a medal than its note said.
- A day's win goes by the local date when its slide was made, however you leave, so one that's on time always
  counts toward the streak.
- Zooming never makes a slide.
- A hint never loses that puzzle's saved slides, or shortens its saved hints.

## The rules

### Slides and scores

Pick a numbered gate, drag on the glass to aim, choose a pace and a spin, and press **Slide**. You can also
drag from a gate onto the glass and let go, or use the keys that **How to play** lists.

The magnet never overlaps a stud, glides on after grazing one, and is off the glass within seven seconds.
A slide plays at 60 ticks a second, and waits while its tab is hidden. **Skip ahead** finishes it at once.
You can make another when it has settled, unless you've won or made three. **Undo** is free, and a slide
that's taken back before it settles wins nothing.

A needle that's still creeping when its time is up is held where it is. Each is read as the closest of
eight directions, which its color shows, and a tie goes to the first, clockwise from north. The score is the
number that read as pictured. Any slides that match them all win, whether or not they're the recorded ones.

### Clues and hints

One notch of aim can change half the needles, so the table gives clues.

- Each recorded slide left a track of white scuffs, which turn gold when your course follows them. A slide
  with that gate, aim and pace wipes off one such track. The spins and the order are yours to find.
- At rest, a needle that doesn't match is ringed, with a dot where it should point.
- The advice names your first slide that differs from the recording. It blames the spin or the order if a
  recorded slide that's still to come has that gate, aim and pace.
- **Hint** gives each recorded slide's gate in turn, and then each slide in full.

### Show me

Every puzzle has **Show me**, won or not, but free play doesn't. It's disabled while your own slide plays.

It starts a *showing*, in this tab alone. The table goes back to how it begins, and the recorded slides play
in order, just as they do by hand. Each starts when the last has settled, and Skip ahead ends only the one
that's playing. The advice gives each one's full hint, and at the end the needles stay as pictured.

Meanwhile the tally is "–", and there are no rings, scuffs or dotted course. Aiming, Pace, Spin, Slide, Undo,
Start over and Hint do nothing, and your own slides and hints stay listed.

The button now reads **Done**. At any moment, it puts back your slides, tally and lined-up slide, or else your
win, with the focus on Next puzzle. Reloading or opening anything else also ends a showing, but picking the
puzzle that's open doesn't.

### Medals

A win on a level or a day earns Gold with no hint, Silver if hints gave only gates, and Bronze if any gave a
whole slide. Until the first win, notes by Hint and Show me say when pressing them would lower the medal.

- Every hint that this browser has taken on the puzzle counts, in any tab, even if the try has since lost it.
  Taking the same hint again costs no more.
- Show me counts as a whole slide's hint from the moment that it's pressed, but adds nothing to the list.
- Hints and showings cost only their own puzzle, even if a link or another day has the same picture.
- Links and free play earn neither a medal nor a best score.

### Levels, free play and links

**Puzzles** lists the twelve levels. After a win on one or on a link, **Next puzzle** opens the next level that's
unsolved. Levels and days are fair: their needles have really stopped, no recorded slide can be left out, and
each track fits just one gate, aim and pace.

In **Free play**, your own slides become a puzzle that you can send as a link. A link need not be fair. Its
needles may not have stopped, and it may have a slide to spare, and so be won in fewer than it was made in. Its
four scuffs for each slide fit just one gate and aim, and the advice says if the pace is wrong.

### Days and the streak

Every date from 1 January 2027 on has a puzzle, which is the same for everyone. **Today** opens the one for
your local date, and is marked until that's won. The calendar in Puzzles opens at this month. It opens any
day up to today, and shows its medal, or else any best score.

- Mondays and Tuesdays are made in one slide, Wednesdays to Fridays in two, and weekends in three. The tables
  take turns daily in Free play's order, starting with Furrows.
- At least a third of a day's needles differ from the start, and each slide leaves four scuffs. A day that's
  made in two or three slides can't be won in one.
- There are 378 pictures, all different and none a level's. They begin again on 14 January 2028, as new days
  with their own tries and medals.
- At midnight the open puzzle stays, while Today, the calendar and the streak move on.
- After a day's win, Next puzzle opens the latest unwon day up to today, if there is one.
- The streak is the unbroken run of days, ending today or yesterday, that were each first won on their own
  date. A late win earns its medal, but mends no streak.

If you leave a day's winning slide before it settles, its win still counts in Today, the calendar and the
streak. It counts at once if you open anything else, reload or close the tab. Switching tabs is leaving too,
and so is a crash. Another tab that's in view then counts the win a second after the slide should have
settled, and an Undo after that is too late.

### Addresses

A link's address is like `?puzzle=rings-344-579`, and a day's is like `?day=2027-03-01`. If there's a `puzzle`,
even a broken one, `day` is ignored. A bare address opens the level that was last opened or played, in any
tab. If that's solved, or there's none, it opens the first that's unsolved.

A broken link gets a notice, and then what a bare address opens. So does a date that isn't out yet, is before
2027 or isn't real. The address stays until you move on, so a reload after midnight can open the day.

Once you move on from a link, Back returns to it, and a reload doesn't. No other move adds a step for Back.
Forward from the link opens the day that you were on, if any, or else what a bare address does.

### What the browser keeps

It keeps medals, best scores, tries, and the pattern that you left on each table in free play, and its tabs
share them. A best score is a win, or else the score with the most matches. A *try* is a puzzle's slides and
the hints taken.

- Each level and each day keeps its own try. Only one link does, which is the last on which you made a slide
  or took a hint. Opening, undoing or winning another doesn't replace it.
- A slide that you left playing comes back settled, and is scored and shown then, even if it's a day's win
  that has already counted.
- A win stays on show, but its puzzle next opens bare, without hints. If you take back a slide of it first,
  what's left is a try again, hints and all.
- Tabs on one puzzle each go on showing their own try. The latest slide, undo or win decides which is kept.
- A saved try is ignored if it can't be read, or was made for another table or recording.
- If storage is full, the page says so. Tries, hints and medals then last in that tab until it's reloaded, and
  a medal that was refused may be lost even if you make room.
- A puzzle that was solved before there were medals stays "Solved" until its next win earns one, and hints in
  a try from that time count. A slide that was saved without a date goes by the day when it's scored.

A browser has no lock on its storage, so a win can't take account of what another tab did in the last few
milliseconds. One that's killed before it has written its storage to disk loses the slide.

### Clicks, touch, screens and sound

A double click or tap that closes a dialog does just what a single one does, since another press on that spot
is ignored for half a second. Hint, Show me and Done each ignore a click or tap for half a second after one
that counted. Presses by key always count.

A pinch on the table zooms at any time, and puts the lined-up slide back as it was before the first finger
came down.

On a phone of 390x664, 390x800 or 844x390, you can play without scrolling. In view together are the whole
table, at least 300 pixels across, the picture, the tally, the advice with its button, Pace, Spin, Slide, Undo,
Show me, the newest hint, and a win's medal and streak. The table stays put as the advice changes. The Gate and
Aim sliders and the list of slides come below, and nothing scrolls sideways.

In a light or dark high-contrast theme, every label can be read, even a disabled one. What's chosen or open
has the theme's highlight, Today keeps its mark, and today's number in the calendar is underlined.

The page is silent until you turn on **Sound**. Then the needles ring as they turn.

## What's proved, and what's only tested

The proofs cover the rules as functions, for every input, but don't rule out a crash or a hang. **Whatever
isn't called proved here is at most tested,** and that includes all that the page draws, says and saves.

| Subject | What's proved | What's only tested |
|-|-|-|
| Pictures | Each comes from its recorded slides and differs from the start, and repeating those slides wins. Each slide has a fixed number in a link. | Pictures never change, levels and days are fair, and the page's JavaScript gets the same pictures as the build. |
| Slides | A game has at most three, and takes another just when the last has settled. Each plays tick by tick from where the needles rested, and only the slides decide where they end. The magnet keeps off the studs, and is gone in time. | The physics makes chains and spreading flips, and studs bend a course. All 3,024 courses reach the rail. The page keeps time, and refuses a slide after a win. |
| Scores | Nothing is scored early. Needles are read and counted by the rule, and just the misses are to be ringed. A best score never gets worse or changes another's, and only a win solves a puzzle. | The page saves each score under the right puzzle. |
| Clues | A slide wipes off the right track, and the advice picks the right slide and fault to blame. | The right scuffs light up, and hints come in order. |
| Show me | A showing matches the slides made by hand at every tick, ends as pictured, and has no score. During one, the page's scoring step never runs, and its steps for time, aiming, sliding, undoing and hints leave your game alone. That part rests on Stet's experimental model of a page. | The buttons and keys use only those steps, so watching never wins. Starting and ending a showing leave your try alone. |
| Medals | A first win earns the medal that the hints on record allow, and recording a showing makes that Bronze. Recording hints never lowers their count or changes another puzzle's. No hint or later win changes a medal that a tab already has, or its date. A cost is named exactly when the medal would fall. | Every hint and showing is recorded, and medals are saved and reach other tabs. |
| Days | The streak is the whole run of days that count, and the next day offered is the latest unwon. A date is playable, not out yet or refused by the rule. A slide that's still playing is taken for a win exactly when it would win. | The page finds the local date, dates a win by its slide, and counts it when that's left. The claims take the first day, and which days count or are won, from the code. |
| Tries | A try is resumed only on its own puzzle, with the needles and score of its slides made by hand. The try to be saved after a hint loses no saved slides or hints. | The page saves and finds the right try. Two tabs take random walks, and have to match a model of games played by hand. |

The claims also share some things with the code, which are therefore only tested. They are the eight
directions' vectors, the measures of "closer" and of distance, the sizes of the magnet and the studs, which
hint tells what, and the name that a day is saved under.

Tests of drawing read the SVG, so most of the styling is unchecked. The scripts in test/ ask Chromium about
colors, sound, high contrast, pinching, and a page that's kept for Back. No other browser or real phone has been
tried, and nobody has listened to the sound. Closing or crashing a real tab, and catching up after a device has
slept or changed its zone, were only tried by hand. So was `stet test --js`, which gets the same hash of all
the days' pictures.

Speed is measured by hand. A day of three slides opens in 0.1 seconds, or 0.4 with the processor slowed four
times, and loading the page that slowly with ten years of medals takes 0.8. Slides and showings run at 59
frames a second, with a pause of at most 0.05 seconds between a showing's slides.

## The code

The page is in site/src, and these names are of its .stet files. Read the first two rows first, in order.

| Part | Files |
|-|-|
| The physics and a game, which have no vars or views | vector, compass, slide, needles, board, puzzle, game |
| The other rules, which have none either | showing, scuffs, coaching, hints, medals, progress, tries, patterns, catalog, code, days, streak, sources |
| The game on the table | session has the player's moves, watching has the showing, and frame_clock moves both on. awards has the medal and the streak. |
| Getting to a game | address reads and writes the address, and navigation opens things. today follows the date, and presence waits for the player to leave or return. |
| Storage | bookkeeping says what each move saves. saved_tries, saved_medals, saved_scores, saved_patterns and winning_slides each keep one kind of thing, and address keeps the last level. |
| Input and sound | keys, gesture, pointing, double_press, chimes |
| Views, most with a .css file | app, goal, tabletop, field, clues, magnet_view, controls, status, sharing, medal_view, panel, gallery, calendar, help |
| Helpers for views | chains, svg, wording |

A .tests file tests the module of its name. The exceptions are player.tests, which has the page tests' helpers,
and history, old_storage, phone, pictures and wandering, which span the page. The scripts in test/ share the
driver and the answers in test/support. Stet writes saved/, its record of the saved types, and proofs/.

catalog.stet lists the levels' slides, which scout/main.stet found, and almanac.txt the days', which
scout/almanac.stet found. The needles are chaotic, so any change to the physics or a table changes its
pictures, and fails pictures.tests.

The page uses Stet's look, icons, dialog, shortcuts and toasts. It leaves out extra/undo, since undoing just
replays all but the last slide, and tabs, since free play is the same screen with another game on it. It
leaves out extra/data_table, since the calendar is a grid of buttons with no rows to sort, and tooltips, since
the buttons lose their words only on a narrow screen.
