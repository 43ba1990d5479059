nav { display: flex; gap: 2px; padding: 3px; border-radius: var(--radius); background: var(--muted) }
a { flex: auto; padding: 0.4rem 0.75rem; border-radius: calc(var(--radius) - 2px); color: var(--muted-foreground); font-weight: 500; text-align: center; text-decoration: none; white-space: nowrap }
a:hover { color: var(--foreground) }
a[aria-current] { background: var(--card); color: var(--foreground); box-shadow: 0 1px 2px #0003 }

@media (width < 40rem) {
  nav { width: 100% }
  a { padding-inline: 0.4rem }
}
