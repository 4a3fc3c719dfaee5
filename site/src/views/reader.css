.reader {
  display: grid;
  grid-template: auto auto minmax(0, 1fr) auto / minmax(0, 1fr);
  height: 100%;
  background: var(--desk);
}

.pager { display: flex; align-items: center; gap: 0.4rem; padding: 0.6rem 1rem 0 }
.pager p { margin-block: 0 }
.place { margin-left: 0.5rem; overflow: hidden; text-overflow: ellipsis; white-space: nowrap }
.place span { margin-left: 0.4rem }
.pager .end { flex: none; margin-left: auto }

.left-out .verdict { grid-template-columns: 1fr auto; align-items: center; margin: 0.5rem 1rem 0; padding-block: 0.35rem }

.table-top { container-type: size; min-height: 16rem }

.open-spread {
  display: grid;
  grid-template-columns: 1fr 1fr;
  width: min(100cqw - 2rem, (100cqh - 1.5rem) * var(--shape));
  margin: 0.75rem 1rem;
}

.leaf { position: relative; box-shadow: 0 1px 2px #0004, 0 4px 12px #0002 }
.leaf.missing { visibility: hidden }

/* The pages darken a little toward the fold. */
.leaf::after {
  content: "";
  position: absolute;
  inset: 0;
  background: linear-gradient(to var(--away, right), #0003, #0000000d 1.5%, transparent 6%);
  pointer-events: none;
}

.leaf:first-child { --away: left }

@media (max-width: 820px) {
  .table-top { height: calc(72vw + 4rem) }
}
