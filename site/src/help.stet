// The dialog that explains the game.
import widgets/shortcuts
import ./field { Rose }
import ./keys
import ./panel { Panel }

pub view Help(on.close) {
  <Panel title="How to play" on.close={on.close()}>
    <div class="help">
      <div>
        <p>"Leave the needles as they are in the picture, in three slides or fewer."</p>
        <h3>"Follow the scuffs"</h3>
        <p>
          "Every picture was made by real slides, which left white scuffs on the glass. "
          "A scuff turns gold when your dotted course runs along it. "
          "Spin and order leave no mark, so those are yours to find."
        </p>
        <h3>"Bend the course"</h3>
        <p>
          "Pick a gate on the rail, drag on the glass to aim, and press Slide. "
          "Or drag from a gate onto the glass, and let go. "
          "Iron studs pull the magnet toward them, and a gentle slide bends more than a brisk one."
        </p>
        <h3>"Let them settle"</h3>
        <p>
          "Needles tug on their neighbors long after the magnet has gone. "
          "Five seconds after it leaves, each is read as one of eight directions, shown by its color. "
          "One that doesn't match gets a ring, with a dot where it should point."
        </p>
      </div>
      <div>
        <Rose/>
        <shortcuts.Sheet commands={keys.commands}/>
      </div>
    </div>
  </Panel>
}
