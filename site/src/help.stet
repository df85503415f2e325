// The instructions, which are also what a pause shows.
import widgets/dialog
import widgets/shortcuts
import ./game
import ./keyboard

pub view Help() {
  <dialog.Dialog class="help" aria-label="How to play" on.close={game.resume()}>
    <h2>"The sofa will wait"</h2>
    <ul>
      <li>
        <strong>"Lean. "</strong>
        "Hold ← or → (or A or D) to lean the coin to its own left or right. "
        "Or press on the seat, and it leans toward your pointer."
      </li>
      <li>
        <strong>"Line up. "</strong>
        "A gold crack is a slot. Roll along it, since a fast coin skips across."
      </li>
      <li>
        <strong>"Keep moving. "</strong>
        "A coin turns tighter as it slows, and then rattles to rest. Valleys give it speed, "
        "but some end in a pocket."
      </li>
      <li>
        <strong>"Stay out of the light. "</strong>
        "That's where a sitter can both see and reach you."
      </li>
      <li>
        <strong>"Think again. "</strong>
        "Once an evening, you can undo a roll that loses its coin. Press “Take it back” or R "
        "before you roll another."
      </li>
    </ul>
    <shortcuts.Sheet commands={keyboard.commands} class="wide-only"/>
    <button class="primary" on.click={game.resume()}>"Carry on"</button>
  </dialog.Dialog>
}
