.accounts { grid-area: accounts; display: grid; gap: 12px; font-variant-numeric: tabular-nums }

section { padding: 14px 18px; border: 1px solid #ffffff14; border-radius: 16px; background: var(--panel) }
h2 { margin: 0 0 6px; color: var(--brass); font-size: 1rem }
ol, dl { display: block; margin: 0; padding: 0 }

li, dl > div { display: flex; justify-content: space-between; margin: 0; padding: 3px 0 }
li, dt { color: #c5b2a2 }
dt, dd { margin: 0; font-size: inherit }

.current { margin: 0 -8px; padding-inline: 8px; border-radius: 6px; background: #ffffff14; color: white }
b { color: var(--coral); text-align: end }
.exact { color: var(--mint) }
.helped { color: var(--cream) }
dl > .total { margin-top: 5px; padding-top: 7px; border-top: 1px solid #ffffff2e; font-weight: bold }

.reserve { display: grid; grid-template-columns: 1fr auto; align-items: baseline; color: var(--mint) }
.reserve.low { color: var(--coral) }
.reserve strong { color: inherit; font: bold 2.2rem/1.3 var(--font-heading) }
.gauge { grid-column: 1 / -1; margin: 4px 0; border-radius: 5px; background: #0007 }
.gauge > div { height: 10px; border-radius: 5px; background: currentColor; transition: width 0.6s }
