.tile { display: flex; flex-direction: column; align-items: stretch; justify-content: start; gap: 0.4rem; min-width: 0; padding: 0.6rem 0.7rem; border: 1px solid color-mix(in srgb, var(--tone) 35%, transparent); border-radius: var(--radius); background: color-mix(in srgb, var(--tone) 8%, var(--card)); text-align: start; white-space: normal }
.tile:hover:enabled { border-color: var(--tone) }
.covered { --tone: light-dark(var(--free), #5fd39a) }
.short { --tone: var(--gap-red) }
.over { --tone: var(--muted-foreground); opacity: 0.5 }
.when { display: flex; align-items: center; min-height: 1.4rem; color: var(--muted-foreground); font-size: 0.875em }
.when .badge { margin-inline-start: auto }
.verdict { display: flex; align-items: center; gap: 0.3rem; color: var(--tone); line-height: 1.3; overflow-wrap: anywhere }
.needs { flex-direction: column; align-items: start; gap: 0.15rem }
.needs small { color: inherit }
.appeal { align-self: start }
.places { display: flex; flex-wrap: wrap; gap: 3px; margin-top: auto; padding-top: 0.2rem }
i { width: 0.7rem; height: 0.7rem; border: 2px solid transparent; border-radius: 3px; background: var(--muted-foreground) }
.covered i { background: var(--tone) }
i.vacant { border-color: var(--tone); background: none }

@media (width >= 68rem) {
  .tile { min-height: 7.5rem }
}
