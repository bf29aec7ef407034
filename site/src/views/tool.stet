import icons { Icon }

// One of the toolbar's buttons, which shows only an icon.
pub view Tool(label: Str, icon: icons.Drawing, is_on: Bool, on.use) {
  <button
    class="ghost icon"
    aria-label={label}
    data-tip={label}
    disabled={not is_on}
    on.click={on.use()}
  >
    <Icon name={icon}/>
  </button>
}
