.help { width: min(60rem, 100vw - 1.5rem); max-width: none; background: var(--slate) }
header { display: flex; align-items: center; justify-content: space-between }
h2 { font: 500 1.5rem var(--font-heading); color: #f6e7c8 }
p { margin: 0; color: var(--foam); line-height: 1.5 }
strong { color: var(--lamp) }
.help :global(dl > div) { padding-block: 0.25rem }
