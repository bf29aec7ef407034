// The buttons that add, turn, remove and put back pieces, in a row that Undo and Redo share.
import icons { Icon }
import ../rules/pieces { Kind }
import ../state/layout
import ../state/progress
import ./hold_button { HoldButton }
import ./tool { Tool }
import ./undo_buttons { UndoButtons }

const degrees_a_turn = 15

pub view Toolbar() {
  <div class="toolbar">
    <div role="group" aria-label="Add a piece">
      for kind in Kind.all if kind.is_movable() and layout.is_free {
        <button
          aria-label="Add a {kind.name}"
          disabled={not layout.can_add}
          on.click={layout.add(kind)}
        >
          <Icon name={icons.plus}/>
          {kind.label}
        </button>
      }
    </div>
    <div role="group" aria-label="Change the pieces">
      <Turn label="Turn left" icon={icons.rotate_ccw} degrees={-degrees_a_turn}/>
      <Turn label="Turn right" icon={icons.rotate_cw} degrees={degrees_a_turn}/>
      <Tool
        label="Remove"
        icon={icons.trash_2}
        is_on={layout.can_remove}
        on.use={layout.remove_selected()}
      />
      <UndoButtons/>
      <Tool
        label="Start over"
        icon={icons.eraser}
        is_on={layout.pieces != progress.setting.pieces}
        on.use={layout.start_over()}
      />
    </div>
  </div>
}

view Turn(label: Str, icon: icons.Drawing, degrees: Int) {
  live can_turn = layout.selected_piece?.kind.has_knob() else false

  <HoldButton
    class="ghost icon"
    aria-label={label}
    data-tip={label}
    disabled={not @can_turn}
    does={:turn(degrees)}
  >
    <Icon name={icon}/>
  </HoldButton>
}
