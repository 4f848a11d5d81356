# The Passing Magnet

A puzzle in a web page. Dozens of compass needles lie under glass, holding one another in chains and
whirls. Slide a spinning magnet over them, bending it round iron studs, and leave them as they're
pictured in three slides or fewer.

    stet run --watch       # serves it at http://127.0.0.1:8080
    stet test --scripts    # runs the tests, many of them in Chromium
    stet prove             # proves the claims
    stet release           # writes the site to site/dist

It's written in Stet, whose pages are experimental. It has been tried only in Chromium.

## What the owner has decided

- **Settling stays five seconds.** A needle that's still creeping then is held, and read where it is.
- **No picture changes from now on,** of a level or a link, so links and scores need no version. The fix
  that lets a magnet glide on after grazing a stud stands.
- **A link may have a spare slide,** and so be won in fewer than it was made in.
- **Watching before the first win makes the medal Bronze at best,** and all else under Show me stands.
- **Only one friend's link is kept,** and a hint on another replaces it.
- **Watching a link, or an earlier day with the same picture, costs the other puzzle nothing.**
- **A medal that full storage refused may be lost,** as the page warns.
- **Done on a won puzzle puts the focus on Next puzzle.**

## What must always hold

- A click or tap, single or double, never costs more than its note said.
- A day that's first won by a slide made on its own date counts toward the streak, however you leave.
- Zooming never makes a slide, and a hint never loses that puzzle's slides.

## How to play

Pick a numbered gate, drag on the glass to aim, choose a pace and a spin, and press **Slide**. Or drag
from a gate onto the glass and let go. **How to play** lists the keys. A pinch on the table zooms at
any time, makes no slide, and leaves the lined-up slide as it was before the first finger came down.

One notch of aim can change half the needles, so the table gives clues. The slides that made the picture
left white scuffs, which turn gold when your course follows them. Their spins and their order are yours
to find. A needle that doesn't match is ringed, with a dot where it should point. Undo is free, hints
cost only a medal, and any slides that match the picture win, whether or not they're the recorded ones.

There are twelve puzzles on six tables, and the browser keeps your best score on each. In
**Free play**, your own slides become a puzzle that you can send as a link, and the browser keeps
the pattern that you left on each table.

Once you move on from a friend's link, Back returns to it, and a reload doesn't. No other move adds a
step for Back. Forward from the link opens the day that you were on, if any, or else what a bare
address does.

A double click or tap that closes a dialog does just what a single one does. For half a second, another
press on that spot is ignored. The same goes for Hint, Show me and Done: each ignores a click or tap for
half a second after one that counted. Presses by key always count.

On a phone of 390x664, 390x800 or 844x390, a puzzle shows these together without scrolling: the whole
table, at least 300 pixels across, the picture, the tally, the advice with its button, Pace, Spin, Slide
and Undo, Show me, the newest hint, and a win's medal and streak. The table stays put as the advice changes. The
Gate and Aim sliders and the list of slides come below, and nothing scrolls sideways.

In a light or dark high-contrast theme, every label can be read, even a disabled one. What's chosen or open
has the theme's highlight, Today keeps its mark, and today's number in the calendar is underlined.

## Show me

The twelve, the days and friends' links have **Show me** beside the picture, won or not. Free play
doesn't. It's disabled while your own slide plays out.

- The table goes back to how it begins, and the recorded slides play out in order, just as they do by
  hand. Each starts when the last has settled, and Skip ahead ends only the one that's playing. The advice
  gives each one's full hint, and at the end the needles stay as pictured.
- Meanwhile the tally is "–", and there are no rings, scuffs or dotted course. Aiming, Pace, Spin, Slide,
  Undo, Start over and Hint do nothing. Your own slides and hints stay listed.
- The button reads **Done**, which at any moment puts back your slides, tally and lined-up slide, or your
  win. A reload, or opening anything else, ends the showing too. Picking the puzzle that's open doesn't.
- Watching never wins, and changes no try, best score or kept link. Other tabs don't start showing.
- Watching gives whole slides as hints, so before the first win it makes the medal Bronze at best.
  Otherwise anyone could watch, and copy the slides for Gold.

## The days

Every date from 1 January 2027 on has a puzzle. **Today** opens the one for your local date, and is
marked until that's won. **Puzzles** has a calendar, which opens at this month. Any day up to today
opens from it, and shows its medal, or else any best score.

- Mondays and Tuesdays are made in one slide, Wednesdays to Fridays in two, and weekends in three. The
  tables take turns daily in Free play's order, starting with Furrows.
- Each is fair. Its needles have really stopped, and at least a third differ from the start. No recorded
  slide can be left out, and one made in two or three can't be won in one. Each slide's four scuffs fit
  just one gate, aim and pace.
- A date gives everyone the same picture, for good. None is one of the twelve's, or comes twice within
  365 days. There are 378, so they begin again on 14 January 2028, as new days with their own tries and
  medals.
- At midnight the open puzzle stays, and Today, the calendar and the streak move on.
- After a day's win, Next puzzle opens the latest unwon day up to today. If there's none, it isn't offered.
- While a day is open, the address is like `?day=2027-03-01`. A date that isn't out yet, is before 2027 or
  isn't real gets a notice, and then what a bare address opens. The address stays until you move on, so a
  reload after midnight opens the day. With `puzzle` in the address, even a broken one, `day` is ignored.
- The streak is the run of days, ending today or yesterday, each first won on its own date, going by the
  local date when the winning slide was made. A late win earns its medal, but mends no streak.
- If you stay with a slide, nothing is judged until it settles, and one that's taken back sooner wins
  nothing. If you leave a day's winning slide, by opening anything else, reloading or closing the tab, the
  win counts at once in Today, the calendar and the streak. The day still shows it when it's reopened.
- Switching tabs in the middle of a slide is leaving it too, and so is a crash. Any other tab that's in view
  then counts the win a second after the slide should have settled, and an Undo after that is too late.
- A saved win keeps its date. A slide that an older page saved has none, and goes by when it's scored.

## Medals

A win on a day or one of the twelve earns Gold with no hint, Silver if hints gave only starting gates,
and Bronze if any gave a whole slide. Undo is free. Links and free play earn none.

- Every hint taken on that puzzle in this browser before the win counts, in any tab, even if the try has
  since lost it. A hint that's taken again, in another tab or try, gives nothing new, and costs no more.
- Show me counts as a hint that gave a whole slide, from the moment that it's pressed, though it adds
  nothing to the list of hints.
- The first win fixes the medal for good. Until then, a note by Hint says when the next would lower it,
  and one by Show me says when watching would.
- A link is a puzzle of its own, even with the slides of a day or one of the twelve, so its hints and
  its Show me cost nothing.
- If storage is full, the page says so, and hints and medals last only in that tab, until it's reloaded.
- A puzzle that was solved before there were medals stays "Solved", and its next win earns its medal.
  Hints in a try that was saved then count.

## What's kept of a try

A try is a puzzle's slides and the hints taken.

- Each day and each of the twelve keeps its try through reloads and visits elsewhere. So does one
  friend's link, the last on which you made a slide or took a hint. Opening, undoing or winning another
  doesn't replace it.
- A slide that was still playing out comes back settled, and is scored then. Only a day's win counts sooner.
- A win stays on show, but its puzzle next opens bare, without hints. If you take back a slide of it
  first, what's left is a try again, hints and all.
- An address with no link or day opens the one of the twelve that was last opened or played, in any tab. If
  that's solved, or there's none, it opens the first that's unsolved.
- Tabs on one puzzle each go on showing their own try, and the latest slide, undo or win decides which is
  kept. A hint leaves that puzzle's saved slides alone, and never shortens its saved hints.
- A saved try that can't be read is ignored. If storage is full, the page says so, and keeps tries
  until it's reloaded.

## The rules that it keeps

These are proved, though the proofs don't rule out a crash or a hang. The files are in site/src. Time is
counted in ticks, 60 to a second, and a showing is what Show me plays.

| Rule | Where |
|-|-|
| Every picture, even from a link or for a day, is what one to three recorded slides leave on that table, and differs from how the table begins. | puzzle.stet |
| Repeating the recorded slides gives a perfect score. | game.stet |
| A game has at most three slides, and accepts another exactly when the last has settled and fewer than three are used. (The page also refuses one after a win or during a showing.) | game.stet |
| After a slide, there's no score until the magnet has run its course and five more seconds have passed. | game.stet |
| A slide plays out tick by tick from where the needles rested, and the magnet is gone for just the last five seconds. | game.stet, needles.stet |
| Where the needles come to rest depends on the slides alone, and not on the frame rate, skipping ahead or undoing. | game.stet |
| A needle is read as the closest of eight directions, and a tie goes to the first, clockwise from north. One that points exactly in a direction reads as that direction. | compass.stet |
| The score is the number of needles that read as pictured, and is perfect exactly when they all do. | compass.stet, game.stet |
| The needles to be ringed are just those that don't match, once each. There are none during a slide or in free play. | game.stet |
| A slide that's still playing out is taken for a winning one exactly when it would have a perfect score once settled. | game.stet |
| The magnet never overlaps a stud, and is off the glass within seven seconds. | slide.stet |
| A puzzle's best score is its win, or else the score with the most matches. Recording a score changes no other puzzle's. Only a win makes a puzzle solved, and it stays so. | progress.stet |
| A game that's resumed from a try has just the needles and score of one in which those slides were made by hand. | tries.stet, game.stet |
| A saved try is resumed exactly when it was made for the same table and recorded slides. Otherwise the puzzle gets no slides or hints from it. | tries.stet |
| The try to be saved after a hint has that puzzle's saved slides, and the longer of its saved hints and the tab's own. If that puzzle has no saved try, it's the tab's own try. | tries.stet |
| Each slide has a fixed number in a link, which reads back as that slide. | code.stet |
| A slide wipes off one track of scuffs if one is left that has its gate, aim and pace, and no other. | scuffs.stet |
| You're on course exactly while your slides are the first of the recorded ones, in order. Otherwise the advice blames the first that differs. It blames the spin or order exactly when a recorded slide that's still to come has that gate, aim and pace. | coaching.stet |
| A first win earns Gold if no hint is on record for that puzzle, Bronze if those on record give a whole slide, and otherwise Silver. Recording hints never lowers their count, or changes another puzzle's. | medals.stet, hints.stet |
| Recording a showing makes that puzzle's first win Bronze. It changes no medal that's already won, and no other puzzle's hints. | medals.stet |
| Once a tab has a puzzle's medal, no hint or later win changes it or its date, whether that win is its own or another tab's. | medals.stet |
| Before the first win, the next hint or Show me is said to cost a medal exactly when it would lower the one you'd earn, and the lower medal is named. After it, neither is. | medals.stet |
| The streak is the whole unbroken run of days that count, back from today if today counts, and otherwise from yesterday. | streak.stet |
| The day that's offered next is the latest unwon one from the first day to today, and there's none only if all are won. | streak.stet |
| A date in the address can be played exactly when it's a real one from the first day to today. It "isn't out yet" exactly when it's a real one after today, and not before the first day. | days.stet |
| A showing plays the recorded slides in order from how the table begins, each once the last has settled, and skipping ahead ends only one. At each tick it has the needles and magnet of those slides made by hand. | showing.stet |
| A showing comes to rest only after its last slide, with every needle as pictured. It never has a score, or needles to be ringed. | showing.stet |
| During a showing, the page's scoring step never runs. Its steps for passing time, sliding and taking slides back leave your game as it is, aiming leaves your lined-up slide, and taking a hint adds none. | session.stet |

The proofs stop at those files. In session.stet they cover just that last row, and rest on Stet's
experimental model of a page. These are only tested:

- That watching never wins, sets a best score or changes your slides. The proof covers the steps in that last
  row, but not that the buttons and keys use only those steps.
- Which days count toward the streak (those first won on their own dates), which count as won, and that the
  first day is 1 January 2027. The claims take all three from the code.
- That a win gets the date of its slide, and is counted when that's left and not before. streak.tests
  leaves in nine ways, on either side of midnight, and looks from other tabs. Closing and crashing a real
  tab were tried by hand. A browser that's killed before it has written its storage to disk loses the slide.
- The physics: that needles swing smoothly after the magnet and form chains and whirls, that flips
  spread after it has left, and that studs bend the course. The proofs hold whatever the needles do.
- That the magnet gets anywhere, since its claims only limit a course. A test follows all 3,024 courses
  from their gates to the rail.
- That pictures never change. pictures.tests holds the twelve levels' and six links', needle by needle,
  a hash of all the days', and a hash of every bit that each of the 1,008 first slides leaves on each table.
- That the days are fair, have the right table and number of slides, and don't repeat too soon. days.tests
  checks all 378, and tries all 1,008 single slides against each.
- That every hint and showing is recorded, that medals are saved and reach other tabs, and that old tries' hints count.
  The two tabs' walks check medals too. A browser has no lock on its storage, so a win can't take account
  of what another tab did in the last few milliseconds.
- That starting and ending a showing leave the player's try, best score and kept link alone, that the
  table draws the showing, and when it ends. goal.tests has the cases, and the two tabs' walks watch too.
  test/going_back.mjs checks that it has ended when Back returns to a page that the browser kept.
- Finding the local date, what moves on at midnight, the calendar, and a day's address. Catching up
  after a device has slept or changed its zone was only tried by hand.
- What the claims share with the code: the eight directions' vectors, the measures of "closer" and of
  distance, the sizes of the magnet and the studs, the order of the hints, and the name that a day's
  medal is kept under.
- That the page runs 60 ticks a second on slow and fast screens, which makes the settling period
  five seconds, and waits while it's hidden. **Skip ahead** runs the remaining ticks at once.
- That the page's JavaScript gets the same pictures as the build. Page tests win all twelve levels,
  and read back the six links' pictures and some days'. `stet test --js`, which the gate doesn't run, gave
  the same hash of all the days'.
- That in those twelve, the needles have really stopped, no recorded slide can be left out, and the
  scuffs fit just one gate, aim and pace. A link's four scuffs for each slide fit just one gate and aim,
  and the page says if the pace is wrong. It may have a slide to spare, or needles that haven't stopped.
- That the page records a score under the right level, and none for a link or free play, and that it's
  saved, with other tabs open too. That each table keeps its pattern, and that tabs share it.
- Saving and finding tries, that Hint saves the try that's proved above, and all else under "What's kept of
  a try". Two tabs take drawn walks through the page, and have to show what a model of games played by
  hand does.
- Back and Forward, a link's text, which scuffs light up, the gestures, the keys, the hints and the
  advice's words.
- That it fits those three phones with every advice, hint and medal and while showing, and that a double click or tap
  doesn't fall through a dialog, or cost more on any button than its note said. These run in Chromium,
  and no real phone has been tried.
- That a pinch zooms, and changes nothing in the game. gesture.tests draws touches of two and three fingers,
  and test/pinching.mjs reads the zoom in Chromium's emulation of a phone.
- What's drawn. Tests read back the needles, at rest and swinging, and the chains, rings, scuffs, magnet
  and wake. They read the SVG and not its pixels, so most of the styling is unchecked.
- High contrast. test/high_contrast.mjs measures the pixels of each label and choice on twelve screens, in
  Chromium's emulation of both themes.
- That scuffs are white and turn gold, that the eight directions and three medals have their colors, and
  that notes start with Sound on and none with it off. A page test can't observe these, so
  test/colors_and_sound.mjs asks Chromium, and runs only with `--scripts`. Nobody has listened to the
  sound.

How soon a day opens was measured by hand: 0.1 seconds for one of three slides, or 0.4 with the processor
slowed four times. Loading the page at a day, that slowly and with ten years of medals, took 0.8. A showing
of three slides ran at 59 frames a second, as a player's own slide does, and paused for at most 0.05
seconds between slides.

## The code

The rules have no vars or views. Read them in the order vector, compass, slide, needles, board, puzzle
and game, and then showing, tries, days, medals and streak. session.stet holds the page's state, today.stet
follows the clock, saved_tries.stet, saved_medals.stet and winning_slides.stet use the browser's storage,
and app.stet puts the views together.

catalog.stet lists the levels' slides, which scout/main.stet found, and almanac.txt the days', which
scout/almanac.stet found. The needles are chaotic, so any change to the physics or a table would change
its pictures, those of links and days included. That isn't allowed, and fails pictures.tests.

The page uses Stet's look, icons, dialog, shortcuts and toasts. It leaves out extra/undo, since a game
is its list of slides and undoing replays all but the last; tabs, since free play is the same screen
with another game on it; extra/data_table, since the calendar is a grid of buttons, with no rows to sort
or turn into cards; and tooltips, since the buttons lose their words only on a narrow screen.
