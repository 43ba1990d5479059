/* A label gets wider when it's chosen, so the columns ignore it, and it's sized to fit them. */
.picker { container-type: inline-size; display: grid; grid-template-columns: auto repeat(3, minmax(0, 1fr)); align-items: center; gap: 0.3rem }
.watch-icon { margin-inline-end: 0.3rem; color: var(--muted-foreground) }
.watch-icon.day { color: var(--pinch) }
button { justify-content: center; min-height: 2.6rem; padding: 0; border: 1px solid var(--border); border-radius: var(--radius); background: var(--card); color: var(--muted-foreground); font-size: min(1em, 5cqi); font-weight: 500; text-align: center; white-space: nowrap; transition: background 0.1s }
button:hover:enabled { border-color: var(--muted-foreground) }
button:disabled { opacity: 0.4 }
button[aria-pressed=true] { border-color: transparent; font-weight: 650 }
.free[aria-pressed=true] { background: var(--free); color: white }
.pinch[aria-pressed=true] { background: var(--hi-vis); color: #2b2100 }

/* This isn't red, since saying no is nothing to be ashamed of. */
.impossible[aria-pressed=true] { background: #586274; color: white }

button.usual { display: flex; flex-direction: column; align-items: center; gap: 0; line-height: 1.1 }
.usual small { color: inherit; font-size: 0.75em; font-weight: 500 }
.with-blank { grid-template-columns: auto minmax(0, 3fr) minmax(0, 5fr) minmax(0, 5.4fr) 2.2rem }
.away { grid-column: 2 / -1; display: flex; align-items: center; justify-content: center; gap: 0.5rem; min-height: 2.6rem; border: 1px dashed var(--muted-foreground); border-radius: var(--radius); background: var(--muted); font-weight: 600 }
