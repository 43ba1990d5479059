.usual-sheet :global(.toolbar) { --status-lines: 2 }
@container (width < 40em) { .usual-sheet :global(.toolbar) { --status-lines: 3 } }
