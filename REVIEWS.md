# Reviews

## 8 January 2027, at a1e50eb

**No bug found.**

Tried on the built site in Chromium, by mouse, touch and keys:

- Pressing things twice, 21 odd or broken addresses, and Back to a page that the browser had kept while
  another page won, took a hint or changed a pattern.
- Two tabs on one puzzle, storage that's full or blocked, midnight in Kathmandu during a showing, a change
  of time zone, and ten years of medals.
- About 1,000 random steps (slides, undos, hints, showings, reloads and changes of puzzle), checking the
  slides, hints and medals against README.md's rules. No showing changed a try or a score.
- Six window sizes, from 320 to 1024 pixels wide.

### For the owner to decide

Each was seen, and follows the rules as they're written, but could hurt a player. The worst is first.

1. **A double click or tap can cost a medal for good.** With nothing saved, double-click Show me on First
   Pass. The second half presses Done, so the showing is gone before it can be read, but the win is then
   Bronze. Double-click Hint there instead, under "Next hint: Silver at best": it takes both hints, and the
   win is Bronze. Should the second half be ignored, as it is when a dialog closes?
2. **A winning slide that's left to settle can miss the streak.** At 20:00 on 1 March, make that day's
   winning slide, and open Free play while the needles are settling. Open the day again on 2 March: Gold,
   but "Streak: 0 days". Nothing warned that the win hadn't counted. Should it count from when the slide was
   made?
3. **A tab that's been left open can wipe another's slides.** Open `?day=2027-02-27` in two tabs. Make two
   slides in one, press Hint in the other, and reload the first: its slides are gone, without a word.
   Likewise, one hint on a second friend's link discards the first link's slides.
4. **A medal that storage refused isn't saved once there's room.** Win 1 March with storage full, which the
   page warns of. Make room, win Millrace in that tab, and reload. The day's score was saved after all, but
   not its medal, so the calendar has "50 of 50" and "Streak: 0 days".
5. **Watching can be free.** Press Show me on `?puzzle=furrows-360`, and copy the slide to First Pass: Gold.
   From 14 January 2028 the calendar is enough: watch 1 January 2027, and copy it to Today for Gold and the
   streak.
6. **Done on a won puzzle moves the focus to Next puzzle.** So a second Enter, meant to watch again, leaves
   the win and opens another puzzle.

### What's called proved

In a scratch copy, all 124 claims were still proved with these slips made together. README.md now says that
these parts are only tested.

- A late win counts toward the streak, a day counts as won if it has a hint, and the days begin on 2 January.
- Done and Skip ahead award a medal during a showing, and Start over clears the player's slides during one.
