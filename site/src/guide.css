section { display: grid; align-content: start; gap: 12px; padding: 10px 14px 14px }
dl { display: grid; grid-template-columns: repeat(auto-fit, minmax(min(18rem, 100%), 1fr)); gap: 14px 28px }
dl div { display: block }
dt { color: var(--ink); font-weight: 700 }
p { color: var(--muted-foreground) }
