.requests { display: grid; grid-template-columns: repeat(auto-fill, minmax(min(100%, 18rem), 1fr)); gap: 1rem; padding: 0 }
.card { display: grid; grid-template-rows: auto 1fr auto; gap: 0.9rem; margin: 0; border-top: 4px solid var(--hi-vis) }
.card p { margin: 0 }
.shift { display: flex; flex-direction: row; align-items: center; gap: 0.5rem }
.shift small { display: block }
.card .shift b { font-size: 1.1rem }
.choices { display: grid; grid-template-columns: 1fr 1fr; align-items: center; gap: 0.5rem }
.choices :global(button) { min-height: 2.6rem }
.mail p { margin: 0.4rem 0 0.75rem }
