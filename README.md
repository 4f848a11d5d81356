# The Passing Magnet

A puzzle in a web page. Dozens of compass needles lie under glass, holding one another in chains and
whirls. Slide a spinning magnet over them, bending it round iron studs, and leave them as they're
pictured in three slides or fewer.

    stet run --watch    # serves it at http://127.0.0.1:8080
    stet test           # runs the tests, some of them in Chromium
    stet prove          # proves the claims
    stet release        # writes the site to site/dist

It's written in Stet, whose pages are experimental. It has been tried only in Chromium.

## How to play

Pick a numbered gate, drag on the glass to aim, choose a pace and a spin, and press **Slide**. Or drag
from a gate onto the glass and let go. **How to play** lists the keys.

One notch of aim can change half the needles, so the table gives clues. The slides that made the
picture left white scuffs, which turn gold when your course follows them. Their spins and their order
are yours to find. A needle that doesn't match is ringed, with a dot where it should point. Undo and
hints are free, and any slides that match the picture win, whether or not they're the recorded ones.

There are twelve puzzles on six tables, and the browser keeps your best score on each. In
**Free play**, your own slides become a puzzle that you can send as a link.

## The rules that it keeps

These are proved, for calls that return. The files are in site/src.

| Rule | Where |
|-|-|
| Every picture, even from a link, is what one to three recorded slides leave on that table, and differs from how the table begins. | puzzle.stet |
| Repeating the recorded slides gives a perfect score. | game.stet |
| A game has at most three slides. One is accepted exactly when the last has settled and fewer than three are used. | game.stet |
| After a slide there's no score until the magnet's whole course and 300 more ticks have passed. | game.stet |
| Where the needles come to rest depends on the slides alone, and not on the frame rate, skipping ahead or undoing. | game.stet |
| A needle is read as exactly one of eight directions, and no other is closer. A tie goes to the first, clockwise from north. | compass.stet |
| The score is the number of needles that read as pictured, and is perfect only if they all do. The misses are the rest. | compass.stet, game.stet |
| The magnet never overlaps a stud, and is off the glass within 420 ticks. | slide.stet |
| Noting a score never lowers a best one. | progress.stet |

These are only tested:

- The physics: that needles form chains and whirls, that flips spread, and that studs bend the course.
  The proofs hold whatever the needles do.
- The eight directions' vectors, and the measure of "closer" that the claim shares with the code.
- That the page runs 60 ticks a second, which makes the settling period five seconds.
  **Skip ahead** runs the remaining ticks at once.
- That a browser computes the same bits as the build, which makes the twelve pictures. A page test
  wins all twelve.
- That in those twelve, the needles have really stopped, no recorded slide can be left out, and the
  scuffs fit just one gate, aim and pace. A puzzle from free play can always be won, but has none of
  these promises. A needle that's still creeping when the period ends is held, and read where it is.
- Links as a whole, saving, the gestures, the keys, the advice and all that's drawn.

The sound is tested only for not breaking the page. Nobody has listened to it.

## The code

The rules have no vars or views. Read them in the order vector, compass, slide, needles, board, puzzle
and game. session.stet holds the page's state, and app.stet puts its views together.

catalog.stet lists the levels' slides, which scout/main.stet found. The needles are chaotic, so any
change to the physics or a table changes its pictures, those of links included, and the levels should
then be scouted again.

The page uses Stet's look, icons, dialog, shortcuts and toasts. It leaves out extra/undo, since a game
is its list of slides and undoing replays all but the last; tabs, since free play is the same screen
with another game on it; and tooltips, since the buttons lose their words only on a narrow screen.
