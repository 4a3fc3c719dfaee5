.stages { display: flex; flex-wrap: wrap; gap: 0.9rem }

section { flex: 2 1 16rem; padding: 0.9rem 1rem; border: 1px solid var(--border); border-radius: var(--radius); background: var(--card) }
section:nth-child(2) { flex-grow: 7 }
.divide { flex-basis: 100% }

h3 { display: flex; align-items: center; gap: 0.5rem; margin: 0 0 0.5rem }
h3 i { width: 1.5rem; border: 2px solid; font: bold 0.9rem/calc(1.5rem - 4px) Arial, sans-serif; text-align: center }
p, ul { margin: 0.3rem 0 }

.trials { display: grid; gap: 0.3rem; padding: 0; list-style: none }
.trials li { display: grid; grid-template-columns: minmax(0, 3fr) minmax(2rem, 1fr) 6.5rem; align-items: center; gap: 0.7rem; color: var(--muted-foreground) }
.trials li.fits { color: var(--success) }
.trials b { text-align: end }
progress { width: 100% }

.parts { display: flex; flex-wrap: wrap; gap: 0.5rem; margin-top: 0.6rem }
.parts button { display: grid; gap: 0; width: 11rem; padding: 0.5rem; border-radius: var(--radius); text-align: center }
.parts button:hover { background: var(--secondary) }

svg { width: 100%; height: 10rem; margin-bottom: 0.3rem }
path { stroke: var(--card); stroke-width: 0.1 }
.unused { fill: var(--accent) }
.used { fill: #4a80d0 }
.copied { fill: #f5b800 }
.rings { fill: none; stroke: var(--foreground) }
rect { fill: none; stroke: var(--foreground); stroke-width: 2; vector-effect: non-scaling-stroke }
