// The buttons that add, turn and remove pieces.
import icons { Icon }
import ../rules/pieces { Kind }
import ../state/keys
import ../state/layout
import ../state/progress
import ../state/steps

pub view Toolbar() {
  live can_turn = layout.selected_piece?.kind.has_knob() else false

  <div class="toolbar">
    <div role="group" aria-label="Add a piece">
      for kind in Kind.all if kind.is_movable() and layout.is_free {
        <button
          aria-label="Add a {kind.name}"
          disabled={not layout.can_add}
          on.click={layout.add(kind)}
        >
          <Icon name={icons.plus}/>
          {kind.label}
        </button>
      }
    </div>
    <div role="group" aria-label="Change the pieces">
      <Tool
        label="Turn left"
        icon={icons.rotate_ccw}
        is_on={@can_turn}
        on.use={layout.turn_selected(-15)}
        on.keydown={keys.press_on_button(event, :turn(-15))}
      />
      <Tool
        label="Turn right"
        icon={icons.rotate_cw}
        is_on={@can_turn}
        on.use={layout.turn_selected(15)}
        on.keydown={keys.press_on_button(event, :turn(15))}
      />
      <Tool
        label="Remove"
        icon={icons.trash_2}
        is_on={layout.can_remove}
        on.use={layout.remove_selected()}
      />
      <Tool label="Undo" icon={icons.undo_2} is_on={steps.can_undo} on.use={steps.undo_change()}/>
      <Tool label="Redo" icon={icons.redo_2} is_on={steps.can_redo} on.use={steps.redo_change()}/>
      <Tool
        label="Start over"
        icon={icons.eraser}
        is_on={layout.pieces != progress.setting.pieces}
        on.use={layout.start_over()}
      />
    </div>
  </div>
}

view Tool(label: Str, icon: icons.Drawing, is_on: Bool, on.use, ...button) {
  <button
    class="ghost icon"
    aria-label={label}
    data-tip={label}
    disabled={not is_on}
    on.click={on.use()}
    ...
  >
    <Icon name={icon}/>
  </button>
}
