// The buttons that add, turn and remove pieces.
import icons { Icon }
import ../rules/pieces { Kind }
import ../state/layout
import ../state/progress
import ../state/steps
import ./hold_button { HoldButton }

const degrees_a_turn = 15

pub view Toolbar() {
  <div class="toolbar">
    <div role="group" aria-label="Add a piece">
      for kind in Kind.all if kind.is_movable() and layout.is_free {
        <button
          aria-label="Add a {kind.name}"
          disabled={not layout.can_add}
          on.click={layout.add(kind)}
        >
          <Icon name={icons.plus}/>
          {kind.label}
        </button>
      }
    </div>
    <div role="group" aria-label="Change the pieces">
      <Turn label="Turn left" icon={icons.rotate_ccw} degrees={-degrees_a_turn}/>
      <Turn label="Turn right" icon={icons.rotate_cw} degrees={degrees_a_turn}/>
      <Tool
        label="Remove"
        icon={icons.trash_2}
        is_on={layout.can_remove}
        on.use={layout.remove_selected()}
      />
      <Tool label="Undo" icon={icons.undo_2} is_on={steps.can_undo} on.use={steps.undo_change()}/>
      <Tool label="Redo" icon={icons.redo_2} is_on={steps.can_redo} on.use={steps.redo_change()}/>
      <Tool
        label="Start over"
        icon={icons.eraser}
        is_on={layout.pieces != progress.setting.pieces}
        on.use={layout.start_over()}
      />
    </div>
  </div>
}

view Turn(label: Str, icon: icons.Drawing, degrees: Int) {
  live can_turn = layout.selected_piece?.kind.has_knob() else false

  <HoldButton
    class="ghost icon"
    aria-label={label}
    data-tip={label}
    disabled={not @can_turn}
    does={:turn(degrees)}
  >
    <Icon name={icon}/>
  </HoldButton>
}

view Tool(label: Str, icon: icons.Drawing, is_on: Bool, on.use, ...button) {
  <button
    class="ghost icon"
    aria-label={label}
    data-tip={label}
    disabled={not is_on}
    on.click={on.use()}
    ...
  >
    <Icon name={icon}/>
  </button>
}
