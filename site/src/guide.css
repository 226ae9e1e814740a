section { display: grid; align-content: start; gap: 12px; padding: 10px 14px 14px }
.states, .brakes { display: grid; grid-template-columns: repeat(auto-fit, minmax(min(18rem, 100%), 1fr)); gap: 14px 28px }
.states div, .brakes div { display: block }
dt { color: var(--ink); font-weight: 700 }
p { color: var(--muted-foreground) }
