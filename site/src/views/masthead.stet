import icons { Icon }
import ../state
import ./clinic_menu { ClinicMenu }

pub view Masthead() {
  <header class="masthead">
    <h1><Icon name={icons.scale}/>"Law Clinic Case Teams"</h1>
    <button
      class="ghost icon"
      aria-label="Undo"
      data-tip="Undo"
      disabled={not state.can_undo}
      on.click={state.undo_change()}
    >
      <Icon name={icons.undo_2}/>
    </button>
    <button
      class="ghost icon"
      aria-label="Redo"
      data-tip="Redo"
      disabled={not state.can_redo}
      on.click={state.redo_change()}
    >
      <Icon name={icons.redo_2}/>
    </button>
    <ClinicMenu/>
  </header>
}
