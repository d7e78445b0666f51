@import "stet/look";

@palette { color: #17695f; gray: warm }

:root {
  --radius: 8px;
  --font-heading: "Iowan Old Style", "Palatino Linotype", Palatino, Georgia, serif;
  --desk: light-dark(#f5f0e6, #171613);
  --mat: light-dark(#17423d, #10302c);
  --note: light-dark(#e9dfc9, #2a261d);
  --paper: #fffdf7;
  --chipboard: #cdb48b;
  --shadow: 0 1px 2px rgb(60 45 20 / 0.06), 0 4px 16px rgb(60 45 20 / 0.05);
}

html, body { background: var(--desk) }

/* A part has the same color wherever it's drawn. */
[data-tone="0"] { --tone: #7f9a3c }
[data-tone="1"] { --tone: #3f82c0 }
[data-tone="2"] { --tone: #8d68bd }
[data-tone="3"] { --tone: #d96a93 }
[data-tone="4"] { --tone: #e2a528 }
[data-tone="5"] { --tone: #b9713a }
[data-tone="6"] { --tone: #4ea564 }
[data-tone="7"] { --tone: #2f9aa5 }
[data-tone="8"] { --tone: #6675c9 }
[data-tone="9"] { --tone: #d9593d }
[data-contents="punchboards"] { --tone: var(--chipboard) }
[data-contents="rulebook"] { --tone: #f4efe2 }

.panel {
  display: grid;
  grid-template-columns: minmax(0, 1fr);
  gap: 1rem;
  padding: 1.25rem 1.5rem 1.5rem;
  border: 1px solid var(--border);
  border-radius: 12px;
  background: var(--card);
  outline: none;
  box-shadow: var(--shadow);
  scroll-margin: 1rem;
}

.panel > header { display: flex; flex-wrap: wrap; gap: 0.75rem 1.5rem; align-items: start; justify-content: space-between }
.panel > header hgroup { flex: 1 1 18rem }
.panel h2 { font: 600 1.35rem var(--font-heading) }
.panel hgroup p { color: var(--muted-foreground) }

.panel :is(table, thead, tr, th) { --background: var(--card); --row-background: var(--card) }

.fields { display: grid; grid-template-columns: repeat(auto-fit, minmax(7.5rem, 1fr)); gap: 0.75rem; align-items: start }

@media (width < 40rem) {
  .panel { padding: 1rem }
}

/* Toasts stay above the buttons at the foot of the part editor. */
.toasts { --toasts-inset: auto 1rem 5rem auto }

/* Drawings lie on a cutting mat. */
.mat {
  --line: rgb(255 255 255 / 0.07);
  border-radius: 10px;
  background:
    linear-gradient(var(--line) 1px, transparent 0) 0 0 / 20px 20px,
    linear-gradient(90deg, var(--line) 1px, transparent 0) 0 0 / 20px 20px,
    var(--mat);
  color: #d9e8e2;
}

@media print {
  html, body { background: none }
  .screen-only, .toasts { display: none !important }
}
