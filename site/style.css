@import "stet/look";

@palette { color: #1f4f96; gray: warm }

:root {
  --font-size: 15px;
  --font-heading: Georgia, "Liberation Serif", serif;
  --desk: var(--accent);
}

.app {
  display: grid;
  grid-template: auto minmax(0, 1fr) / 19rem minmax(0, 1fr);
  height: 100dvh;
  min-height: 34rem;
}

.masthead {
  grid-column: 1 / -1;
  display: flex;
  align-items: center;
  gap: 0.8rem;
  padding: 0.55rem 1.1rem;
  border-bottom: 1px solid var(--border);
}


.masthead h1 { margin: 0; font-size: 1.35rem; line-height: 1.15 }
.masthead hgroup p { margin: 0; font-size: 0.85rem }

.logo {
  flex: none;
  display: grid;
  grid-template: 1.15rem 1.15rem / 1.15rem 1.15rem;
  border: 2px solid var(--foreground);
  font: bold 0.9rem/1.15rem Arial, sans-serif;
  text-align: center;
}

.logo i { font-style: normal }
.logo i:nth-child(2) { background: var(--foreground) }
.logo i:nth-child(3) { background: var(--primary) }

.masthead [role="tablist"] { margin: 0 auto 0 1rem; border: 0; box-shadow: none; font-size: 1.05rem }
.app > main, .app > main > [role="tabpanel"] { display: grid; grid-template: minmax(0, 1fr) / minmax(0, 1fr); padding: 0; margin: 0 }
.app .empty { align-self: center; margin: 2rem; border: 0 }

.verdict {
  display: grid;
  gap: 0.4rem;
  margin: 0;
  padding: 0.7rem 0.9rem;
  border-radius: var(--radius);
  background: var(--secondary);
  overflow-wrap: anywhere;
}

.verdict p, .verdict ul { margin: 0 }
.verdict.faulty { background: var(--warning-soft) }
.verdict.unfit { background: var(--destructive-soft) }
.verdict.printed { grid-template-columns: 1fr auto; align-items: center; background: var(--success-soft) }
.verdict button { background: var(--card); box-shadow: 0 0 0 1px var(--input) }

.checklist li + li { margin-top: 0.6rem }

@media screen {
  .printout { display: none }
}

/* Nothing but the book is printed, and nothing is wider than its pages, or the browser would shrink
   them all to fit. */
@media print {
  html, body { margin: 0; padding: 0; overflow: visible; background: none }
  body > :not(.printout) { display: none !important }
  .printed-page { overflow: hidden; break-inside: avoid }
  .printed-page + .printed-page { break-before: page }
}

/* On a narrow screen the page scrolls, and the settings come after the work. */
@media screen and (max-width: 820px) {
  .app { display: flex; flex-direction: column; height: auto }
  .app > main { order: 1 }
  .app > aside { order: 2 }
  .masthead { flex-wrap: wrap; gap: 0.4rem 0.7rem }
  .masthead hgroup { flex: 1 0 calc(100% - 4rem) }
  .masthead [role="tablist"] { margin-left: 0; font-size: 1rem }
  .verdict.printed { grid-template-columns: 1fr }
}
