.settings {
  display: grid;
  grid-template-columns: minmax(0, 1fr);
  align-content: start;
  gap: 0.9rem;
  padding: 1rem 1.1rem;
  overflow-y: auto;
  border-right: 1px solid var(--border);
  background: var(--sidebar);
}

.pair { display: grid; grid-template-columns: 1fr 1fr; gap: 0.6rem }
.pair input { min-width: 0; width: 100% }

/* A refusal can appear in the middle of a click on another setting, so its room is kept for it. */
.refusal { display: grid; min-height: 1.2rem; margin: 0.15rem 0 -0.7rem }
.refusal small { font-size: 0.82rem; line-height: 1.2rem }
.pair .refusal { min-height: 2.4rem }

.slider { display: grid; grid-template-columns: 1fr auto; gap: 0 }
.slider > * { grid-column: auto }
.slider b { color: var(--primary-text); font-variant-numeric: tabular-nums }
.slider input { grid-column: 1 / -1; width: 100% }

figure { margin: 0 }
figcaption { margin-top: 0.3rem; color: var(--muted-foreground); font-size: 0.82rem }

.specimen {
  display: flex;
  align-items: center;
  gap: 0.7rem;
  padding: 0.6rem;
  overflow: hidden;
  border: 1px solid var(--border);
  border-radius: var(--radius);
  background: #fff;
  color: #000;
  font-family: Arial, "Liberation Sans", Helvetica, sans-serif;
  line-height: 1;
}

.square { flex: none; padding-left: 0.1em; outline: 1.5px solid #000 }
.bold { font-weight: bold }

.options { display: grid; gap: 0.5rem }
