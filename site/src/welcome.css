.welcome { display: grid; min-height: 100dvh }
.pitch { display: grid; align-content: center; gap: 1.5rem; padding: clamp(1.5rem, 6vw, 5rem); padding-bottom: 3rem; color: white; background: var(--chevrons) bottom / 100% 0.75rem no-repeat, var(--navy) }
.pitch > * { margin: 0 }
.name { display: flex; align-items: center; gap: 0.5rem; font-weight: 700; color: var(--hi-vis) }
h1 { max-width: 14ch; font-size: clamp(1.9rem, 4.5vw, 3.4rem); line-height: 1.05 }
ul { display: grid; gap: 0.9rem; margin: 0; padding: 0; font-size: 1.05rem }
li { display: flex; align-items: center; gap: 0.75rem; margin: 0 }
li :global(svg) { flex: none; color: var(--hi-vis) }
.entrance { display: grid; place-items: center; padding: 1.5rem }

@media (width >= 52rem) {
  .welcome { grid-template-columns: 1.15fr 1fr }
}
