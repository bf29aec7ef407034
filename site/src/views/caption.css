.caption {
  position: absolute;
  inset-inline: 0;
  width: fit-content;
  margin: 0 auto;
  padding: 0.4em 1em;
  border-radius: 2em;
  background: #0a1822b0;
  font: italic max(2.3cqw, 14px) var(--font-heading);
  color: #fff3d6;
  pointer-events: none;
}

.caption:empty { padding: 0 }
