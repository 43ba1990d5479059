.asked { display: flex; align-items: center; gap: 0.75rem; padding: 0.75rem 1rem; border-radius: var(--radius); background: color-mix(in srgb, var(--hi-vis) 22%, var(--card)); color: inherit; text-decoration: none }
.asked .end { margin-inline-start: auto; font-weight: 600; text-decoration: underline }
.sheet { padding: 0; overflow: clip; container-type: inline-size }
.sheet > * { padding: 0.65rem 1rem }
.sheet > * + * { border-top: 1px solid var(--border) }
.sheet p, h2 { margin: 0 }
.progress { min-height: 3.4rem }
.watches { display: flex; gap: 1.25rem; padding-block: 0.4rem; background: var(--muted); color: var(--muted-foreground); font-size: 0.875em }
.watches b { color: var(--foreground) }
.day { display: grid; align-items: center; gap: 0.4rem }
.today { box-shadow: inset 4px 0 var(--primary) }
h2 { display: flex; align-items: baseline; gap: 0 0.5rem; font-size: 1rem }
h2 small { color: var(--muted-foreground); font-weight: 400 }
.meanings { display: grid; grid-template-columns: repeat(auto-fit, minmax(13rem, 1fr)); gap: 1rem }
.meanings div { display: block }
.meanings dt { color: var(--foreground); font-weight: 600 }
.meanings dd { margin: 0; color: var(--muted-foreground) }

/* A phone has no room for the days that are over. */
@container (width < 46rem) {
  .past { display: none }
}

@container (width >= 46rem) {
  .day, .watches { display: grid; grid-template-columns: 6.5rem 1fr 1fr; gap: 1.75rem }
  .watches p:first-child { grid-column: 2 }
  h2 { flex-direction: column }
}
