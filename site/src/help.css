.legend { grid-area: legend; display: grid; gap: 10px; padding: 4px 10px; color: #c5b2a2; text-align: center }
b { color: var(--cream) }
p, h2 { margin: 0 }

.rings, .rings span { display: flex; justify-content: center; align-items: center; gap: 7px }
.rings { gap: 20px }
i { width: 20px; height: 20px; border-radius: 50% }
.falls { border: 3px solid var(--cream) }
.teeters { border: 3px dotted #ffd23f }

.help { display: grid; gap: 12px }
.help h2 { color: var(--brass); outline: none }

.finger { display: none }

@media (hover: none) {
  .finger { display: inline }
  .mouse { display: none }
}
