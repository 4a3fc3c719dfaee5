@import "stet/look";

@palette { color: #9a2a12; gray: warm }

:root {
  --font-size: 15px;
  --font-heading: Georgia, "Liberation Serif", serif;
  --desk: var(--accent);
}

.app {
  display: grid;
  grid-template: auto minmax(0, 1fr) / 19rem minmax(0, 1fr);
  height: 100dvh;
  min-height: 34rem;
}

.masthead {
  grid-column: 1 / -1;
  display: flex;
  align-items: center;
  gap: 0.8rem;
  padding: 0.55rem 1.1rem;
  border-bottom: 1px solid var(--border);
}

.masthead hgroup { margin-right: auto }
.masthead h1 { margin: 0; font-size: 1.35rem; line-height: 1.15 }
.masthead hgroup p { margin: 0; font-size: 0.85rem }

.logo {
  flex: none;
  display: grid;
  grid-template: 1.15rem 1.15rem / 1.15rem 1.15rem;
  border: 2px solid var(--foreground);
  font: bold 0.9rem/1.15rem Arial, sans-serif;
  text-align: center;
}

.logo i { font-style: normal }
.logo i:nth-child(2) { background: var(--foreground) }
.logo i:nth-child(3) { background: var(--primary) }
