/* Whatever the banner says, it's the same height, so that it can't move the days. */
.banner { height: 3.2em }
.banner > * { display: flex; align-items: safe center; gap: 0.75rem; max-width: none; height: 100%; margin: 0; padding-inline: 1rem; overflow: auto; border-radius: var(--radius); background: var(--muted); line-height: 1.3 }
@media (width < 30rem) { .banner { height: 4.4em } }
.asked { background: color-mix(in srgb, var(--hi-vis) 22%, var(--card)); color: inherit; text-decoration: none }
.asked .end { margin-inline-start: auto; font-weight: 600; text-decoration: underline }
.meanings { display: grid; grid-template-columns: repeat(auto-fit, minmax(13rem, 1fr)); gap: 1rem }
.meanings div { display: block }
.meanings dt { color: var(--foreground); font-weight: 600 }
.meanings dd { margin: 0; color: var(--muted-foreground) }
.plans { display: grid; grid-template-columns: repeat(auto-fit, minmax(min(100%, 18rem), 1fr)); gap: 0.3rem 3rem; padding: 0.3rem 1rem 0.65rem }
.plans > div { container-type: inline-size; margin: 0 }
.plans p { display: flex; align-items: center; justify-content: space-between; max-width: none; height: 2.25rem; margin: 0 }
.plans a { font-weight: 600 }
.plans small { display: block }

/* A usual mark changes these words, and that mustn't move the days either. */
.usual-status { height: calc(var(--status-lines) * 1lh); overflow: auto }

/* On the narrowest phones the two buttons only just share a row. */
@container (width < 21em) {
  .shortcuts { flex-wrap: nowrap; gap: 0.3rem }
  .shortcuts :global(button) { padding-inline: 0.4rem }
  .history { display: none }
}
