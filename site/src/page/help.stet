// The dialog that explains the game.
import icons { Icon }
import widgets/dialog
import widgets/shortcuts
import ../rules/liquid { dyes }
import ../rules/marked { max_repeated_length }
import ./commands
import ./swatch { Swatch }

pub view Help(on.close) {
  <dialog.Dialog aria-label="How to play" class="help" on.close={on.close()}>
    <header>
      <h2>"How to play"</h2>
      <button class="ghost icon" aria-label="Close" on.click={on.close()}>
        <Icon name={icons.x}/>
      </button>
    </header>
    <div class="columns">
      <div class="wide"><Rules/></div>
      <div class="wide-only"><shortcuts.Sheet commands={commands.commands}/></div>
    </div>
  </dialog.Dialog>
}

view Rules() {
  <p>
    <b>"Fill each order exactly. "</b>
    "Its squares are the dyes that the vat wants, in turn. Water only leaves a thin line, which "
    "nobody minds. Take no more strokes than par for three stars. A puzzle earns none once "
    "you've seen its solution, until you start over on a later visit."
  </p>
  <p>
    <b>"Make a plan, and then pump it. "</b>
    "Add batches, and tap valves between them. Round beads show the future: what's coming to each "
    "vat, and what will be left in the pipes. A step can be dragged to another place in the plan, "
    "and the pump waits while it's held."
  </p>
  <p>
    <b>"Tap a step to look ahead. "</b>
    "That puts a mark after it, and shows the works as they'll be there. Earlier and Later move "
    "the mark by one unit or turn, and Clear mark takes it away. Pump to here runs to it and stops."
  </p>
  <p>
    <b>"Change the plan at the mark. "</b>
    "Liquids, Flush and valves act there, and Backspace removes what's just before it. If the plan "
    "would spoil an order or stall, that step is flagged, and Show me goes to the unit at fault. "
    "Working on the pipes or reordering the plan clears the mark."
  </p>
  <p>
    <b>"Repeat doubles a pattern. "</b>
    "It adds a copy of the whole plan, turns and all, so three presses make eight rounds. With a "
    "mark, it copies what's before the mark, and puts that in there. If the pump wouldn't get "
    "through the copy, or the plan would have more than {max_repeated_length.with_commas()} units "
    "and turns, none of it goes in."
  </p>
  <p>
    <b>"Drag to lay pipe, "</b>
    "from the pump, a pipe or a vat. Leave a pipe to make a valve, stop on one to join it, or go "
    "straight across to bridge it. With the works in focus, the arrow keys move, Shift draws, "
    "Enter turns a valve and Delete lifts a piece."
  </p>
  <p>
    <b>"These pairs clash. "</b>
    "The pump puts water between them, and it stops if a valve would bring them together."
  </p>
  <ul class="clashes">
    for i in 0..3 {
      <li>
        <Swatch liquid={dyes[i]}/>
        "{dyes[i].name} and {dyes[i + 3].name}"
        <Swatch liquid={dyes[i + 3]}/>
      </li>
    }
  </ul>
}
