@import "stet/look";

@palette { color: #f2b45c; gray: cool }

:root {
  --font-heading: "Iowan Old Style", "Palatino Linotype", Palatino, Georgia, "Liberation Serif", serif;
  --night: #0a1822;
  --slate: #122735;
  --line: #27455a;
  --foam: #e6f3f2;
  --mist: #9fb9c4;
  --lamp: #ffc56b;
  --stone: #d8c4a0;
  --stone-shade: #a48e6c;
  --stone-dark: #4b3f33;
  --alarm: #ff9580;
}

body { background: var(--night); color: var(--foam) }

h1, h2 { font-family: var(--font-heading); font-weight: 500 }
