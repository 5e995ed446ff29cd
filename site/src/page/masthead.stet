// The bar above the works, which says what's being played.
import icons { Icon }
import ./session

pub view Masthead() {
  <header class="masthead">
    <hgroup>
      <h1>"Colors in the Pipeline"</h1>
      <p>"The pipes are always full, so each unit that's pumped in pushes another out."</p>
    </hgroup>
    <div class="row tools">
      <label class="foreman">
        <input
          type="checkbox"
          role="switch"
          checked={session.foreman is not none}
          on.change={if checked { session.call_foreman() } else { session.dismiss_foreman() }}
        />
        "Foreman"
      </label>
      <Tool label="Undo" disabled={not session.history.can_undo()} on.click={session.undo()}>
        <Icon name={icons.undo_2}/>
      </Tool>
      <Tool label="Redo" disabled={not session.history.can_redo()} on.click={session.redo()}>
        <Icon name={icons.redo_2}/>
      </Tool>
    </div>
  </header>
}

view Tool(label: Str, children: view(), ...button) {
  <button class="ghost icon" aria-label={label} data-tip={label} ...>children()</button>
}
