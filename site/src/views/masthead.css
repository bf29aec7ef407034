header { grid-column: 1 / -1; display: flex; align-items: center; gap: 0.5rem; height: 3.75rem }
h1 { font-size: clamp(1.15rem, 5vw, 1.65rem); color: #f6e7c8; margin-inline-end: auto }
