@import "stet/look";

@palette { color: #e8b04a; gray: warm }

:root {
  --font-heading: Rockwell, Georgia, "DejaVu Serif", serif;
  --brass: #e8b95c;
  --cream: #fbf1dc;
  --ink: #33201a;
  --mint: #86e8b9;
  --coral: #ff9884;
  --panel: #271a1c;
  --side-width: min(22.5vw, 290px);

  /* The machine is as large as it can be with its buttons still in the window. */
  --machine-width: clamp(400px, (100dvh - 180px) * 600 / 620, 780px);
}

body {
  min-height: 100dvh;
  background: radial-gradient(ellipse at 50% 35%, #38201f, #130c0e 75%) #130c0e;
  color: var(--cream);
}

main {
  background: none;
  color: inherit;
  display: grid;
  grid-template:
    "header header header" auto
    "counter machine accounts" auto
    "legend machine accounts" 1fr
    / var(--side-width) minmax(0, var(--machine-width)) var(--side-width);
  justify-content: center;
  align-items: start;
  gap: 12px 24px;
  padding: 12px 20px;
}

main > header {
  grid-area: header;
  display: flex;
  align-items: center;
  gap: 4px;
}

h2 { font-family: var(--font-heading) }

h1 {
  margin: 0 auto 0 0;
  color: var(--brass);
  font-size: 1.5rem;
}

.machine {
  grid-area: machine;
  position: relative;
  border-radius: 20px;
  background: #3a0d16;
  box-shadow: 0 0 0 2px #a5762a, 0 14px 24px #0008;
}

canvas {
  display: block;
  width: 100%;
  aspect-ratio: 600 / 620;
  border-radius: 20px 20px 0 0;
  cursor: pointer;
  touch-action: pan-y;
  user-select: none;
}

.playfield { -webkit-tap-highlight-color: transparent }

/* On a phone the accounts are below the fold, so the header repeats the reserve. */
.phone-reserve { display: none; margin-right: auto; color: var(--mint) }
.phone-reserve.dollars { font-size: 0.875rem }

@media (max-width: 940px) {
  .phone-reserve { display: block }

  main {
    grid-template: "header" "counter" "machine" "legend" "accounts" / minmax(0, 560px);
    gap: 10px;
    padding: 8px 10px 24px;
  }

  main > header { flex-wrap: wrap; justify-content: center; gap: 0 }
  h1 { flex-basis: 100%; font-size: 1.1rem; text-align: center }
}

/* The sideways layout. A wide window that's too small for three columns has the machine at its full
   height, and the header, the customer and the buttons beside it. Browsers can't name a query, so
   three other sheets repeat this one, and layout.tests checks that the copies agree. */
@media (orientation: landscape) and (min-width: 560px) and ((max-width: 940px) or (max-height: 619px)) {
  .phone-reserve { display: block }

  main {
    --machine-width: min((100dvh - 16px) * 600 / 620, 100vw - 350px);

    grid-template:
      "machine header" auto
      "machine counter" 1fr
      "machine controls" auto
      "legend legend" auto
      "accounts accounts" auto
      / var(--machine-width) minmax(0, 440px);
    gap: 6px 10px;
    padding: 8px 8px 24px;
  }

  main > header { flex-wrap: wrap; justify-content: space-between; gap: 0 }
  h1 { flex: 1 0 calc(100% - 7rem); font-size: 0.9rem; text-align: start }
  .phone-reserve { flex: 0 0 7rem; margin: 0; text-align: end }

  .machine { display: contents }
  .playfield { grid-area: machine }
  canvas { border-radius: 14px; box-shadow: 0 0 0 2px #a5762a }

  @media (min-height: 520px) {
    main {
      grid-template-areas: "machine header" "machine counter" "machine legend" "machine controls" "accounts accounts";
      grid-template-rows: auto auto 1fr auto auto;
    }

    main > aside { align-self: center }
  }
}
