.details { width: 44rem; max-width: calc(100vw - 2rem) }
p, h2 { max-width: none; margin: 0 }

/* A fire engine from the side. Its windows are the places, and the two extra boxes are its roof, with
   a beacon and a ladder, and its wheels. */
.truck { position: relative; display: grid; grid-template-columns: repeat(auto-fit, minmax(5rem, 1fr)); gap: 0.4rem; margin: 0.9rem 0 1.4rem; padding: 0.8rem 0.8rem 2.6rem 1.1rem; border-radius: 2.2rem 0.6rem 0.5rem 0.7rem; background: linear-gradient(var(--hi-vis) 0 0) 0 calc(100% - 1.5rem) / 100% 0.45rem no-repeat, #c8261c }
.truck::before { content: ""; position: absolute; inset: -0.85rem 0.8rem auto 2.6rem; height: 0.85rem; background: radial-gradient(farthest-side at bottom, #3b82f6 96%, transparent) left / 1.8rem no-repeat, repeating-linear-gradient(90deg, #8d97a8 0 3px, transparent 3px 18px) right / 72% no-repeat, linear-gradient(#8d97a8 3px, transparent 3px 9px, #8d97a8 9px 12px, transparent 12px) right / 72% no-repeat }
.truck::after { --wheel: radial-gradient(closest-side, #cbd2dc 38%, #262d3a 42% 96%, transparent); content: ""; position: absolute; inset: auto 10% -1.3rem; height: 2.7rem; background: var(--wheel) left / 2.7rem no-repeat, var(--wheel) right / 2.7rem no-repeat }
li { display: grid; align-content: center; justify-items: center; gap: 0.1rem; margin: 0; padding: 0.6rem 0.25rem; border: 2px solid transparent; border-radius: 0.4rem; background: #e8f1fb; color: var(--navy); font-size: 0.85rem; line-height: 1.2; text-align: center; overflow-wrap: anywhere }
li:first-child { border-top-left-radius: 1.4rem }
li small { color: inherit }
li :global(svg) { width: 1.5rem; height: 1.5rem }
li.vacant { border: 2px dashed #fffb; background: #6e120c; color: white }
