.controls {
  container-type: inline-size;
  display: flex;
  align-items: center;
  gap: 8px;
  padding: 0 14px 12px;
}

.moves { display: flex; flex: 4 1 auto; gap: 5px; height: 48px }
.moves button { flex: 1 1 auto; height: 100%; min-height: 0; padding: 0 2px; font-size: 0.875rem }
.moves button:not(.drop) { border: 1px solid #a5762a; background: #0004; color: var(--cream) }
.moves .drop { flex-grow: 3; padding-inline: 6px; font: bold 1.15rem var(--font-heading) }

.stock { display: flex; flex: 4 1 220px; gap: 2px }

.stock button {
  display: grid;
  flex: 1;
  grid-template-rows: 48px auto;
  place-items: center;
  justify-content: center;
  gap: 0;
  padding: 3px 0 1px;
  border-radius: 12px;
}

.stock button[aria-pressed="true"] { background: #0007; box-shadow: inset 0 0 0 2px var(--brass) }
.stock button:disabled { opacity: 0.3 }
.stock small { color: var(--cream) }

.coin {
  display: grid;
  place-items: center;
  aspect-ratio: 1;
  border-radius: 50%;
  box-shadow: inset 0 0 0 2px #fff5, 0 2px 0 #0009;
  color: #2b1608;
  font: bold 0.9rem/1 var(--font-heading);
}

.penny { background: linear-gradient(#cd7440, #f7b588) }
.nickel { background: linear-gradient(#aaa69c, #eeeae0) }
.dime { background: linear-gradient(#7db8e3, #dcf3ff) }
.quarter { background: linear-gradient(#deab33, #ffec9e) }
.half { background: linear-gradient(#bd84c9, #f6d6f5) }

/* Where there's no room for a row of buttons beside the coins, two rows take up the same height. */
@container (max-width: 519px) {
  .moves { display: grid; grid-template-columns: 1fr 1fr; gap: 3px 5px; height: 71px }
}

@media (max-width: 480px) {
  .controls { flex-wrap: wrap }
  .stock { flex-basis: 100% }
  .moves { display: flex; height: 48px }
}

/* In the sideways layout (style.css), the buttons are a panel of their own beside the machine. */
@media (orientation: landscape) and (min-width: 560px) and ((max-width: 940px) or (max-height: 619px)) {
  .controls {
    grid-area: controls;
    flex-wrap: wrap;
    gap: 6px;
    padding: 6px;
    border-radius: 14px;
    background: #3a0d16;
  }

  .stock { flex-basis: 100% }
  .moves { display: flex; height: 48px }
}
