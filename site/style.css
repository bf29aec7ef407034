@import "stet/look";

@palette { color: #f2b45c; gray: cool }

:root {
  --font-heading: "Iowan Old Style", "Palatino Linotype", Palatino, Georgia, "Liberation Serif", serif;
  --night: #0a1822;
  --slate: #122735;
  --line: #27455a;
  --foam: #e6f3f2;
  --mist: #9fb9c4;
  --lamp: #ffc56b;
  --stone: #d8c4a0;
  --stone-shade: #a48e6c;
  --stone-dark: #4b3f33;
  --alarm: #ff9580;
}

/* The look's own buttons and fields take the color of the night harbor. */
main.dark { --background: var(--night); --secondary: #1d3a4d; --accent: #28506a; --muted: #1d3a4d; --border: var(--line) }

body { background: var(--night); color: var(--foam) }

h1, h2 { margin: 0; font-family: var(--font-heading); font-weight: 500 }

/* The scene is 160 cells by 127, and is as large as the window allows beside the panel,
   with the strip and the buttons below it. */
main {
  --panel-width: 22rem;
  --scene-width: max(30rem, (100dvh - 17rem) * 160 / 127);
  display: grid;
  grid-template-columns: minmax(0, var(--scene-width)) var(--panel-width);
  align-content: start;
  justify-content: center;
  gap: 0 1.25rem;
  min-height: 100dvh;
  padding: 0 1rem 0.5rem;
  background: var(--night);
}

.scene { container-type: inline-size; border-radius: 0.6rem; overflow: hidden }

@media (width < 56rem) {
  main { grid-template-columns: minmax(0, var(--scene-width)); padding-inline: 0.5rem }
}

aside { display: grid; gap: 0.75rem; align-content: start }
aside section { display: grid; gap: 0.6rem; align-content: start; padding: 0.85rem 1rem; border-radius: 0.6rem; background: var(--slate) }
aside header { display: flex; align-items: center; justify-content: space-between; min-height: 2rem }
aside h2 { font-size: 1.25rem; color: #f6e7c8 }
aside p { margin: 0; color: var(--mist); line-height: 1.45 }

/* On an upright phone, the water stays in sight while the panels scroll under it. While a pipe is
   traced, its panel waits at the foot of the screen until it's scrolled to. */
@media (width < 32rem) and (height > 42rem) {
  main { display: flex; flex-direction: column; justify-content: start }
  .instrument, aside { display: contents }
  .scene { position: sticky; top: 0; z-index: 2 }
  aside section { margin-top: 0.5rem }
  .tracing { position: sticky; bottom: 0; z-index: 2; box-shadow: 0 -0.25rem 0.75rem var(--night) }
}
