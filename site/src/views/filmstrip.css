.filmstrip { display: flex; flex-wrap: nowrap; gap: 0.25rem; padding: 0.1rem 0.75rem 0.4rem; overflow-x: auto }

button {
  flex: none;
  display: grid;
  grid-template-columns: minmax(0, 1fr);
  gap: 0.15rem;
  width: 5.1rem;
  padding: 0.3rem 0.3rem 0.15rem;
  border-radius: 6px;
  text-align: center;
}

button:first-child { margin-left: auto }
button:last-child { margin-right: auto }
button:hover { background: #8883 }
button[aria-current] { background: var(--primary) }
button[aria-current] small { color: var(--primary-foreground) }

svg { width: 100%; height: 3.2rem }
small { overflow: hidden; color: var(--foreground); font-size: 0.7rem; text-overflow: ellipsis; white-space: nowrap }

.paper { fill: #fff; stroke: #0004; stroke-width: 3 }
.words { fill: #cfcac2 }
.squares { fill: #4a4540 }
