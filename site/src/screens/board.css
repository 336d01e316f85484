.board {
  display: flex;
  flex-direction: column;
  height: calc(100dvh - 88px);
  min-height: 460px;
  overflow: hidden;
  border-radius: 18px;
  background: var(--foliage);
}

.figures { display: flex; align-items: center; gap: 28px; height: 52px; margin: 0; padding: 4px 18px 0 }
.figures > div { display: flex; align-items: baseline; gap: 8px }
dt { color: var(--muted-foreground); font-size: 0.8rem }
dd { margin: 0; font-size: 1.35rem; font-weight: 700; font-variant-numeric: tabular-nums; white-space: nowrap }
.figures > .waiting { align-items: center; gap: 4px; margin-left: auto }
.waiting svg { display: block; width: 32px }
.hint { margin: 0; padding: 0 18px 8px; color: #ffe9bd; line-height: 1.35 }

/* The rows above and below the picture have no height until a card is in them. */
.window { position: relative; display: grid; flex: 1; grid-template: "above" auto "picture" 1fr "below" auto / minmax(0, 1fr) }
.picture { position: relative; grid-area: picture }
.window.active { cursor: pointer; touch-action: manipulation; -webkit-tap-highlight-color: transparent }
.window.active.timed { touch-action: none }

.controls { display: flex; align-items: center; gap: 10px; padding: 10px 18px }
.controls :global(button) { min-width: 48px; height: 48px; font-size: 1rem; touch-action: manipulation }
.caption { margin: 0; display: grid; flex: 1; align-content: start; height: 2.7em; line-height: 1.35 }
.caption span { overflow: hidden; text-overflow: ellipsis; white-space: nowrap }
#advice { color: var(--muted-foreground) }
#advice.trap { color: var(--alarm) }
#advice.leaning, #advice.rescue { color: var(--gold); font-weight: 700 }
#advice.elbow { color: var(--ice); font-weight: 700 }

/* Where the board is too narrow for the caption and four buttons, the caption goes above them. */
@media (width < 830px), (960px <= width < 1150px) {
  .controls { flex-wrap: wrap }
  .controls button:not(.icon) { flex: 1 }
  .caption { flex-basis: 100% }
}

/* On a phone, --unit is about a hundredth of the width that the figures and controls have. */
@media (width < 700px), (height < 460px) {
  .board { --unit: 1vw; height: calc(100dvh - 112px) }
  .figures { gap: calc(3 * var(--unit)); padding-inline: 12px }
  .figures > div:not(.waiting) { flex-direction: column; gap: 0; line-height: 1.2 }
  dd { font-size: 1.1rem }
  .waiting svg { width: min(26px, 6 * var(--unit)) }
  .hint { padding-inline: 12px; font-size: 0.9rem }
  .controls { flex-wrap: wrap; column-gap: 6px; padding: 8px 12px 12px }
  .controls button:not(.icon) { flex: 1; padding-inline: 0 }
  .caption { flex-basis: 100%; font-size: min(1rem, 4 * var(--unit)) }
}

/* On a short phone, the Start card makes the board taller, or it would squash the demo. */
@media (width < 700px) and (height >= 460px) {
  .board:has(:global(.start-card)) { min-height: 560px }
}

/* Held sideways, the picture needs all of the height, so the rest goes beside it. */
@media (height < 460px) and (width >= 560px) {
  .board {
    --unit: 3.2px;
    display: grid;
    grid-template: "window figures" auto "window hint" 1fr "window controls" auto / 1fr 304px;
    height: 100dvh;
    min-height: 260px;
  }

  .window { grid-area: window }
  .figures { grid-area: figures }
  .hint { grid-area: hint }
  .controls { grid-area: controls }
  .controls .wide-only { display: none }
}
