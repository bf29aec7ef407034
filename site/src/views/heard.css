.heard {
  position: absolute;
  inset: 1cqw 1.8cqw auto auto;
  margin: 0;
  font: max(2.7cqw, 13px) / 1 var(--font-heading);
  color: #fff3d6;
  opacity: 0.6;
  transition: opacity 1.5s;
}

.heard.ringing { opacity: 1; transition: none }
strong { font-weight: 500; font-style: italic }
span { font-size: max(0.65em, 12px); margin-inline-start: 0.5em }
