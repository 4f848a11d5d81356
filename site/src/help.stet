// The dialog that explains the game.
import widgets/shortcuts
import ./field { Rose }
import ./keys
import ./panel { Panel }

pub view Help(on.close) {
  <Panel title="How to play" on.close={on.close()}>
    <div class="help">
      <div>
        <p>"Leave the needles as they are in the picture, in three slides or fewer."</p>
        <h3>"Follow the scuffs"</h3>
        <p>
          "Every picture was made by real slides, which left white scuffs on the glass. "
          "A scuff turns gold when your dotted course runs along it. "
          "Spin and order leave no mark, so those are yours to find."
        </p>
        <h3>"Bend the course"</h3>
        <p>
          "Pick a gate on the rail, drag on the glass to aim, and press Slide. "
          "Or drag from a gate onto the glass, and let go. "
          "Iron studs pull the magnet toward them, and a gentle slide bends more than a brisk one."
        </p>
        <h3>"Let them settle"</h3>
        <p>
          "Needles tug on their neighbors long after the magnet has gone. "
          "Five seconds after it leaves, each is read as one of eight directions, shown by its color. "
          "One that doesn't match gets a ring, with a dot where it should point."
        </p>
        <h3>"Watch it being made"</h3>
        <p>
          "Show me, beside the picture, plays the slides that made it, and gives each one's full hint. "
          "Done puts back what you had. Watching isn't a win, and if you watch before your first, "
          "your medal is Bronze at best."
        </p>
        <h3>"Earn a medal"</h3>
        <p>
          "Win a day or one of the twelve with no hint for Gold. "
          "If hints gave only starting gates it's Silver, and if any gave a whole slide, Bronze. "
          "Every hint that you've taken on that puzzle counts, in any try or tab, and a note by Hint "
          "says when the next would lower your medal. Undo is free. "
          "Your first win fixes the medal for good. Links and free play earn none."
        </p>
        <h3>"Come back each day"</h3>
        <p>
          "Today opens a new puzzle at your own midnight, and has a dot until you've won it. "
          "Mondays and Tuesdays are made in one slide, Wednesdays to Fridays in two, and weekends in three. "
          "The calendar in Puzzles has every day since 1 January 2027, with its medal or your best score. "
          "To share a day, send its address."
        </p>
        <h3>"Keep a streak"</h3>
        <p>
          "Your streak is the run of days, up to today or yesterday, that you won on their own dates. "
          "A win goes by when you made its winning slide, even if you leave before that settles. "
          "A late win earns its medal, but doesn't mend a streak."
        </p>
      </div>
      <div>
        <Rose/>
        <shortcuts.Sheet commands={keys.commands}/>
      </div>
    </div>
  </Panel>
}
