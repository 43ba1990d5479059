.asked { display: flex; align-items: center; gap: 0.75rem; padding: 0.75rem 1rem; border-radius: var(--radius); background: color-mix(in srgb, var(--hi-vis) 22%, var(--card)); color: inherit; text-decoration: none }
.asked .end { margin-inline-start: auto; font-weight: 600; text-decoration: underline }
.meanings { display: grid; grid-template-columns: repeat(auto-fit, minmax(13rem, 1fr)); gap: 1rem }
.meanings div { display: block }
.meanings dt { color: var(--foreground); font-weight: 600 }
.meanings dd { margin: 0; color: var(--muted-foreground) }
.plans { display: grid; grid-template-columns: repeat(auto-fit, minmax(min(100%, 18rem), 1fr)); gap: 0.6rem 3rem; padding: 0.65rem 1rem }
.plans > div { display: flex; align-items: center; justify-content: space-between; gap: 1rem; margin: 0 }
.plans p { margin: 0 }
.plans a { font-weight: 600 }
.plans small { display: block }
