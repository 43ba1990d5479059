.asked { display: flex; align-items: center; gap: 0.75rem; padding: 0.75rem 1rem; border-radius: var(--radius); background: color-mix(in srgb, var(--hi-vis) 22%, var(--card)); color: inherit; text-decoration: none }
.asked .end { margin-inline-start: auto; font-weight: 600; text-decoration: underline }
.meanings { display: grid; grid-template-columns: repeat(auto-fit, minmax(13rem, 1fr)); gap: 1rem }
.meanings div { display: block }
.meanings dt { color: var(--foreground); font-weight: 600 }
.meanings dd { margin: 0; color: var(--muted-foreground) }
.plans { padding-block: 0.2rem }
.plans li { flex-wrap: wrap }
.plans li > div { flex: 1 1 9rem }
.plans small { white-space: normal }
