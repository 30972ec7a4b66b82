@import "stet/look";

@palette { color: #f2c063; gray: cool }

/* It's always evening at this door. Each view's own styles are beside it, in src/views. */
:root {
  --night: #14132b;
  --panel: #1e1d3d;
  --raised: #35335f;
  --haze: #b1afd0;
  --edge: #ffffff1a;
  --brass: #f2c063;
  --radius: 10px;
  --font-heading: "Iowan Old Style", "Palatino Linotype", Palatino, Georgia, "Liberation Serif", serif;
}

/* The look's grays are tinted to match the night. */
:root, .dark {
  --background: var(--night);
  --card: var(--panel);
  --popover: var(--panel);
  --muted: var(--raised);
  --secondary: var(--raised);
  --accent: var(--raised);
  --border: var(--edge);
  --muted-foreground: var(--haze);
}

:where(h1, h2, h3) { margin: 0; font-family: var(--font-heading); }
h2 { font-size: 1.3rem; }

.ink-amber { --ink: #ffc75f; } .then-amber { --next-ink: #ffc75f; }
.ink-coral { --ink: #ff8a8a; } .then-coral { --next-ink: #ff8a8a; }
.ink-mint  { --ink: #5fe0bd; } .then-mint  { --next-ink: #5fe0bd; }
.ink-sky   { --ink: #7bbcff; } .then-sky   { --next-ink: #7bbcff; }
.ink-lilac { --ink: #d9a3ff; } .then-lilac { --next-ink: #d9a3ff; }
.ink-lime  { --ink: #c6e86b; } .then-lime  { --next-ink: #c6e86b; }

main {
  display: grid;
  grid-template-columns: minmax(0, 1fr) 23rem;
  gap: 1rem;
  max-width: 80rem;
  margin: 0 auto;
  padding: 0.75rem 1.5rem 3rem;
}

:where(main header) { display: flex; flex-wrap: wrap; align-items: center; gap: 0.5rem; margin-bottom: 0.6rem; }
:where(main header > :first-child) { min-width: 0; margin-right: auto; }

.panel { padding: 1rem 1.25rem; border: 1px solid var(--edge); border-radius: 14px; background: var(--panel); }
main > :not(.stage, .wishes) { grid-column: 1 / -1; }

.tiles {
  display: grid;
  grid-template-columns: repeat(auto-fill, minmax(15rem, 1fr));
  gap: 0.75rem;
  margin: 0;
  padding: 0;
  outline: none;
  list-style: none;
}

.tiles > li { margin: 0; }
.miniature { position: relative; height: 3.5rem; }

@media (max-width: 60rem) {
  main { grid-template-columns: minmax(0, 1fr); padding-inline: 0.75rem; }
  .panel { padding-inline: 0.75rem; }
}

@media (prefers-reduced-motion: reduce) {
  * { animation: none !important; transition: none !important; }
}
