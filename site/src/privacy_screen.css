.columns { --column-width: 14rem; --gap: 1rem; align-items: stretch }
.seats li small, .log li .renamed { white-space: normal }
.log small { flex: none }
.fact h2 { display: flex; align-items: center; gap: 0.5rem; margin: 0 0 0.4rem; font-size: 1rem }
.fact p { margin: 0; color: var(--muted-foreground) }
