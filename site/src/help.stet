// The dialog that explains the game.
import widgets/shortcuts
import ./keys
import ./panel { Panel }

pub view Help(on.close) {
  <Panel title="How to play" on.close={on.close()}>
    <p>
      "Drop the tower on each turtle that strolls under it, until the top one leans out far enough "
      "to bite the lettuce. The plumb line shows where the whole tower balances."
    </p>
    <ul>
      <li>
        <span class="swatch firm"></span>
        <span>
          <b>"On the bright green, "</b>
          "it stands. The nearer the front and the heavier the turtle, the further it leans."
        </span>
      </li>
      <li>
        <span class="swatch shaky"></span>
        <span>
          <b>"On the stripes, "</b>
          "it stands until the lettuce adds its weight. Then it falls from the highest such joint."
        </span>
      </li>
      <li>
        <span class="swatch off"></span>
        <span><b>"Off the flat, "</b>"it falls at once. Everyone has a parachute."</span>
      </li>
    </ul>
    <p>
      "You get a star for reaching the lettuce, one for staying up with it, and one for having a "
      "turtle to spare. There's no clock, so let a turtle come round again if you like."
    </p>
    <p>
      <b>"At the banquet, "</b>
      "one tower eats up to 18 lettuces, one at every 10 cm. Each weighs at the top turtle's mouth, "
      "and then at its middle for good. “Will hold” is how many the tower can bear in all. A drop on "
      "the green keeps that number, and one on the stripes lowers it. There are no stars, and your "
      "score is the number eaten."
    </p>
    <p>
      "After the banquet's last turtle, the top one stretches its neck up to 3 cm for one more "
      "lettuce, which weighs that much further out. It won't if that would tip the tower with a "
      "lettuce that “Will hold” has promised."
    </p>
    <shortcuts.Sheet commands={keys.commands} class="wide-only"/>
  </Panel>
}
