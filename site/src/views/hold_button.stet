import ../state/keys { Action }

// A button on which Enter can be held, to repeat its action as one step of Undo.
pub view HoldButton(does: Action, children: view(), ...button) {
  <button on.click={keys.run(does)} on.keydown={keys.press_on_button(event, does)} ...>
    children()
  </button>
}
