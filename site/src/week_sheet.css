.sheet { padding: 0; overflow: clip; container-type: inline-size }
.sheet > * { padding: 0.65rem 1rem }
.sheet > * + * { border-top: 1px solid var(--border) }
.sheet :global(p), h2 { margin: 0 }
.watches { display: flex; gap: 1.25rem; padding-block: 0.4rem; background: var(--muted); color: var(--muted-foreground); font-size: 0.875em }
.watches b { color: var(--foreground) }
.day { display: grid; align-items: center; gap: 0.4rem }
.today { box-shadow: inset 4px 0 var(--primary) }
h2 { display: flex; align-items: baseline; gap: 0 0.5rem; font-size: 1rem }
h2 small { color: var(--muted-foreground); font-weight: 400 }

/* What's in the toolbar has no say in its height, so that it can't move the days. */
.toolbar { --status: calc(var(--status-lines, 1) * 1lh); --buttons: 2.25rem; display: flex; align-items: safe center; justify-content: space-between; gap: 0.4rem 1rem; height: calc(max(var(--status), var(--buttons)) + 1.2rem); padding-block: 0; overflow: auto }
.toolbar > :global(.row) { flex: none; justify-content: safe end }

@container (width < 34em) {
  .toolbar { flex-direction: column; align-items: stretch; justify-content: safe center; height: calc(var(--status) + var(--buttons) + 1.4rem) }
}

/* A phone has no room for the days that are over. */
@container (width < 46rem) {
  .past { display: none }
}

@container (width >= 46rem) {
  .day, .watches { display: grid; grid-template-columns: 6.5rem 1fr 1fr; gap: 1.75rem }
  .watches p:first-child { grid-column: 2 }
  h2 { flex-direction: column }
}
