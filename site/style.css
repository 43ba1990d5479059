@import "stet/look";

/* The navy is a uniform's, which leaves red to mean a gap and nothing else. */
@palette { color: #1f4480; gray: cool }

:root {
  --navy: #101d35;
  --hi-vis: #ffcf33;
  --free: #157a48;
  --pinch: light-dark(#b26a00, #ffcf33);
  --gap-red: light-dark(#c8261c, #ff7a70);
  --chevrons: repeating-linear-gradient(-55deg, #d92d20 0 14px, #ffcf33 14px 28px);
}

.shell > header { background: var(--chevrons) top / 100% 5px no-repeat, var(--navy); color: white }
.brand { line-height: 1.2 }
.shell > header nav { background: var(--navy) }
.shell > header nav a { color: #c3cde0 }
.shell > header nav a:is(:hover, [aria-current]) { background: #ffffff1c; color: white }
.brand svg, .shell > header nav [aria-current] svg { color: var(--hi-vis) }
.shell nav a:has(.count) { position: relative }
.count { position: absolute; inset-inline-end: 0.5rem; min-width: 1.25rem; padding-inline: 0.3rem; border-radius: 1rem; background: var(--hi-vis); color: var(--navy); font-size: 0.75rem; font-weight: 700; line-height: 1.25rem; text-align: center }
@media (width < 48rem) { .count { inset: 0.2rem auto auto calc(50% + 0.5rem) } }
.flow > .alert { max-width: none }
.person { display: inline-flex; align-items: center; gap: 0.6rem; min-width: 0 }
.person .avatar { flex: none }
.person small { display: block }

/* What's in these moves about as a week is marked. If the browser scrolled to follow it, as it does
   with whatever is at the window's top, the days would move. */
.banner, .plans, .toolbar, .picker { overflow-anchor: none }

/* The usual week's status gets a set number of lines, whatever it says. Its longest wording fits on
   two if it has about 20em, and otherwise gets three. On "My week" it has its whole column. On
   "Usual week" it may share a row with two buttons, so there the card has to be 40em wide.
   src/still_days.tests fails if a new wording doesn't fit. */
.usual-status, .usual-sheet .toolbar { --status-lines: 2 }
@container (width < 20em) { .usual-status { --status-lines: 3 } }
@container (width < 40em) { .usual-sheet .toolbar { --status-lines: 3 } }

/* The table of qualifications scrolls by itself, so that the seats' names stay in view. */
@media screen { .ticks { max-height: calc(100dvh - var(--look-bars) - 4rem) } }
.ticks :is(th, td, small) { white-space: normal; overflow-wrap: anywhere }

.account { flex-wrap: nowrap; justify-content: space-between }
.account-link { color: inherit; text-decoration: none }

.sign-in { width: 100%; max-width: 24rem; margin-inline: auto }
.signed-out { visibility: hidden }
.sign-in-again { width: 26rem; border: 0; background: none; box-shadow: none }
.sign-in-again[open] { display: grid; gap: 1rem }
.sign-in-again > .row { order: -1 }
.sign-in-again::backdrop { background: var(--background) }
