# Reviews

## 8 January 2027, at a1e50eb

**No bug found.**

Tried on the built site in Chromium, by mouse, touch and keys:

- Pressing things twice, 21 odd or broken addresses, and Back to a page that the browser had kept while
  another page won, took a hint or changed a pattern.
- Two tabs on one puzzle, storage that's full or blocked, midnight in Kathmandu during a showing, a change
  of time zone, and ten years of medals.
- About 1,000 random steps (slides, undos, hints, showings, reloads and changes of puzzle), checking the
  slides, hints and medals against README.md's rules. No showing changed a try or a score.
- Six window sizes, from 320 to 1024 pixels wide.

### For the owner to decide

Each was seen, and follows the rules as they're written, but could hurt a player. The worst is first.

1. **A double click or tap can cost a medal for good.** With nothing saved, double-click Show me on First
   Pass. The second half presses Done, so the showing is gone before it can be read, but the win is then
   Bronze. Double-click Hint there instead, under "Next hint: Silver at best": it takes both hints, and the
   win is Bronze. Should the second half be ignored, as it is when a dialog closes?
2. **A winning slide that's left to settle can miss the streak.** At 20:00 on 1 March, make that day's
   winning slide, and open Free play while the needles are settling. Open the day again on 2 March: Gold,
   but "Streak: 0 days". Nothing warned that the win hadn't counted. Should it count from when the slide was
   made?
3. **A tab that's been left open can wipe another's slides.** Open `?day=2027-02-27` in two tabs. Make two
   slides in one, press Hint in the other, and reload the first: its slides are gone, without a word.
   Likewise, one hint on a second friend's link discards the first link's slides.
4. **A medal that storage refused isn't saved once there's room.** Win 1 March with storage full, which the
   page warns of. Make room, win Millrace in that tab, and reload. The day's score was saved after all, but
   not its medal, so the calendar has "50 of 50" and "Streak: 0 days".
5. **Watching can be free.** Press Show me on `?puzzle=furrows-360`, and copy the slide to First Pass: Gold.
   From 14 January 2028 the calendar is enough: watch 1 January 2027, and copy it to Today for Gold and the
   streak.
6. **Done on a won puzzle moves the focus to Next puzzle.** So a second Enter, meant to watch again, leaves
   the win and opens another puzzle.

### What's called proved

In a scratch copy, all 124 claims were still proved with these slips made together. README.md now says that
these parts are only tested.

- A late win counts toward the streak, a day counts as won if it has a hint, and the days begin on 2 January.
- Done and Skip ahead award a medal during a showing, and Start over clears the player's slides during one.

## 8 January 2027, second review, at c3ffaf6

**Two bugs found.** Both are in the released site, and neither loses data or gives a wrong score. They were
seen with Chromium's emulation of a touch screen and of high contrast, and not on real devices.

1. **Zooming in on the table can trap a player on a phone.**
   - Input: at 390x664 with touch, make the first slide that's lined up on First Pass. While it plays out,
     pinch in on the middle of the table until the glass fills the screen (seen at 5 times). Let it settle,
     and try to zoom out or scroll.
   - Right answer: the player can get back to the controls. The page let them zoom in, and they need Slide
     and Undo to go on.
   - What it did: a pinch, and swipes from the edges and corners, didn't move the view at all. The swipes
     only changed the aim. No gate or button was in view, so no touch on the page led out. A reload did. At
     2 times, a swipe from beside the table still scrolls.
2. **In a light high-contrast theme, the chosen Pace and Spin can't be read.**
   - Input: open the page with `forced-colors: active` and `prefers-color-scheme: light`.
   - Right answer: all four choices can be read, and it's plain which two are chosen, since the wrong pace
     or spin loses the puzzle.
   - What it did: Gentle and Clockwise, which are chosen, are blank cream bars. Brisk and Counterclockwise
     are black and outlined, so they look like the chosen ones. Press one, and it goes blank in turn. A dark
     high-contrast theme shows all four, but in both themes Today has no mark, though README.md says that
     it's marked until it's won.

Also tried in Chromium, where the first review didn't look, with nothing wrong:

- Winning each day on its own date, from 1 January 2027 to 15 January 2028, in one tab. Each had the right
  scuffs, picture, medal and streak, no picture came twice in the first 378, and memory stayed near 5 MB.
- Today on either side of changes of the clocks at midnight (Santiago and Havana), at UTC+14 and UTC-11, and
  on 29 February.
- 48 links copied from Free play on all six tables, and won in a browser with other storage. They included
  one slide three times, the widest aims, and a tracking parameter on the end.
- Free play in two tabs, with one frozen or slowed six times.
- Picking gates and aims by pointer on a scrolled page, at 13 more sizes from 280 to 3840 pixels wide.
  Letting go off the table, a second mouse button, a long press, and turning the phone during a drag.
- Held keys, Caps Lock, Ctrl, Alt and Meta, keys after the focus is lost or behind a dialog, S while dragging
  a slider, and a win behind a dialog.

There's nothing new for the owner to decide. The six cases above are still open.

## Since those reviews

Both bugs are fixed, and so are the first review's cases 1 to 3. The owner has let the rest stand, along with
the link in case 3, as README.md says.
