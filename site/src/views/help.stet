import widgets/shortcuts
import ../keys
import ./panel { Panel }

pub view Help(on.close) {
  <Panel title="How to play" on.close={on.close()}>
    <p>"You're the town's carillonneur, and you'd like to get home. Let the drum do the work."</p>
    <ol>
      <li>
        <b>"Strike a lever."</b>
        " It rings its own bell, and then turns the drum by its number of notches."
      </li>
      <li>
        <b>"The pins play on."</b>
        " Each pin that passes the reader rings its bell once. A bare notch rings nothing."
      </li>
      <li>
        <b>"Ring exactly the tune."</b>
        " No note may be wrong, missing or left over. Take your time, since only the order counts."
      </li>
      <li><b>"Find par,"</b> " the fewest strikes that can do it."</li>
    </ol>
    <p>
      "Point at a lever to see what it would ring. With a keyboard, press the key that's shown on it. The small letters g, a and b are the low bells."
    </p>
    <shortcuts.Sheet commands={keys.other_commands}/>
  </Panel>
}
