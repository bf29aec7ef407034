// Undo and Redo, which are for the pieces and the loop alike.
import icons
import ../state/steps
import ./tool { Tool }

pub view UndoButtons() {
  <Tool label="Undo" icon={icons.undo_2} is_on={steps.can_undo} on.use={steps.undo_change()}/>
  <Tool label="Redo" icon={icons.redo_2} is_on={steps.can_redo} on.use={steps.redo_change()}/>
}
