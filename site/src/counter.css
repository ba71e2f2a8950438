.counter {
  grid-area: counter;
  display: grid;
  gap: 14px;
  padding: 22px 20px 20px;
  border-radius: 20px;
  background: var(--cream);
  color: var(--ink);
  text-align: center;
  transition: box-shadow 0.3s;
}

.pleased { box-shadow: 0 0 0 4px var(--mint), 0 0 50px #86e8b966 }
.startled { box-shadow: 0 0 0 4px var(--coral), 0 0 50px #ff6a4d55 }

.portrait { justify-self: center; width: 150px; aspect-ratio: 1; border-radius: 50%; overflow: hidden }

h2 { margin: 0; font-size: 1.35rem }
hgroup p, dt { margin: 0; color: #735a48; font-size: 0.85rem }
hgroup span { white-space: nowrap }

dl { display: grid; grid-template-columns: 1fr 1fr; gap: 10px 0; margin: 0 }
dl > div { display: block }
dd { margin: 0; font: bold 1.6rem/1.15 var(--font-heading) }
.owed { grid-column: 1 / -1; padding: 12px 0; border-block: 2px dashed #d9c5a0 }
.owed dd { font-size: 3.6rem }
.over dd { color: #b3261e }

#speech {
  display: grid;
  place-items: center;
  min-height: 4.4em;
  margin: 0;
  padding: 4px 12px;
  border-radius: 12px;
  background: #efe0c0;
}

.pleased #speech { background: #17694a; color: white; font-weight: bold }
.startled #speech { background: #a62a20; color: white; font-weight: bold }

@media (prefers-reduced-motion: no-preference) {
  .portrait { animation: step-up 0.45s ease-out }
}

@keyframes step-up {
  from { opacity: 0; translate: -40px 0 }
}

/* This leaves room for a second line of the count, above the longest verdict. */
@media (max-height: 679px) {
  .portrait { width: 126px }
}

/* A narrow or short window has a compact counter, with its figures in one row. */
@media (max-width: 940px), (orientation: landscape) and (max-height: 619px) {
  .counter { grid-template-columns: 46px 1fr auto; align-items: center; gap: 6px 8px; padding: 10px }
  .portrait { width: 46px }
  hgroup { text-align: start }
  h2 { font-size: 0.9rem }
  hgroup p, dt { font-size: 0.72rem }
  hgroup p { line-height: 1.15 }
  dl { display: flex; align-items: start; gap: 10px }
  dd { font-size: 1.1rem; line-height: 1.7rem }
  .owed { padding: 0; border: 0 }
  .owed dd { font-size: 1.5rem }
  #speech { grid-column: 1 / -1; min-height: 2.2em; font-size: 0.8rem }
}

/* The counter is narrowest on a small upright phone and in the sideways layout (style.css). There
   the portrait moves down to leave the count more room. */
@media (max-width: 389px), (orientation: landscape) and (min-width: 560px) and ((max-width: 940px) or (max-height: 619px)) {
  .counter {
    grid-template: "name name order" "portrait speech speech" / 40px 1fr auto;
    gap: 4px 8px;
    padding: 6px 10px 8px;
    border-radius: 14px;
  }

  hgroup { grid-area: name }
  dl { grid-area: order }
  .portrait { grid-area: portrait; width: 40px }
  #speech { grid-area: speech; align-self: stretch; padding: 2px 8px; line-height: 1.3 }
}
