.summary {
  position: absolute;
  inset: 4% 9% auto;
  display: grid;
  justify-items: center;
  gap: 8px;
  padding: 18px 14px;
  border: 2px solid var(--brass);
  border-radius: 18px;
  background: #1d1114f2;
  box-shadow: 0 16px 50px #000c;
  text-align: center;
  animation: appear 0.5s;
}

h2 { margin: 0; color: var(--brass); font-size: clamp(1.2rem, 4vw, 1.9rem) }
p { margin: 0 }
.row { justify-content: center; margin-top: 8px }
.stars { color: #ffffff26; font-size: clamp(1.5rem, 5vw, 2.3rem); line-height: 1.2; letter-spacing: 3px }
.won { color: #ffd75e; text-shadow: 0 0 14px #ffb62e99 }

@media (max-width: 480px) {
  .summary { inset: 10px 10px auto; gap: 6px; padding: 12px 8px; font-size: 0.9rem }
  .row { --gap: 6px; margin-top: 0 }
  button { padding-inline: 10px; font-size: 0.9rem }
}

/* In the sideways layout (style.css), the machine has no frame, so the summary takes the same cell
   of the grid as the picture. */
@media (orientation: landscape) and (min-width: 560px) and ((max-width: 940px) or (max-height: 619px)) {
  .summary { position: relative; inset: auto; grid-area: machine; align-self: center; gap: 6px; margin: 10px; padding: 12px 8px; font-size: 0.9rem }
  h2 { font-size: 1.3rem }
  .stars { font-size: 1.5rem }
  .row { --gap: 6px; margin-top: 0 }
}

@keyframes appear {
  from { opacity: 0 }
}
