/* On a phone the buttons have a row to themselves, and the first mark mustn't move the rest down. */
.buttons { min-height: 1.75rem }
@container (width < 30rem) { .buttons { flex-basis: 100% } }
