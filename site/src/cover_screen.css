.week { display: grid; gap: 0.5rem }
.day { display: grid; grid-template-columns: 3rem 1fr 1fr; gap: 0.5rem }
.day h2 { display: flex; flex-direction: column; margin: 0; padding-top: 0.5rem; font-size: 0.95rem }
.day h2 small { color: var(--muted-foreground); font-weight: 400; white-space: nowrap }
.today { color: var(--primary-text) }
.shortages { display: grid; grid-template-columns: auto 1fr auto; gap: 0.6rem 1rem; padding: 0 }
.shortages li { display: grid; grid-column: 1 / -1; grid-template-columns: subgrid; align-items: center; margin: 0 }
.bar { height: 0.6rem; border-radius: 1rem; background: var(--muted) }
.bar span { display: block; height: 100%; border-radius: inherit; background: var(--gap-red) }

/* With room for it, the days run across and each has its night below. */
@media (width >= 68rem) {
  .week { grid-template: auto 1fr 1fr / repeat(7, minmax(0, 1fr)) }
  .day { grid-row: span 3; grid-template: subgrid / minmax(0, 1fr) }
  .day h2 { flex-direction: row; align-items: baseline; gap: 0.4rem; padding-inline: 0.25rem }
}

@media (width < 40rem) {
  .past { display: none }
  .stats { grid-template-columns: auto 1fr }
  .stats dd { font-size: 1.25rem }
}
