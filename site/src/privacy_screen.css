.columns { --column-width: 14rem; --gap: 1rem; align-items: stretch }
.seats li small, .log li .renamed { white-space: normal }
.people { display: grid; grid-template-columns: repeat(auto-fill, minmax(min(100%, 18rem), 1fr)); column-gap: 2.5rem }
.people li { justify-content: start }
.people li div { flex: 0 1 auto; white-space: normal; overflow-wrap: anywhere }
.people .badge, .log small { flex: none }
.fact h2 { display: flex; align-items: center; gap: 0.5rem; margin: 0 0 0.4rem; font-size: 1rem }
.fact p { margin: 0; color: var(--muted-foreground) }
