.board {
  display: flex;
  flex-direction: column;
  height: calc(100dvh - 88px);
  min-height: 460px;
  overflow: hidden;
  border-radius: 18px;
  background: var(--foliage);
}

.figures { display: flex; align-items: center; gap: 28px; height: 52px; margin: 0; padding: 4px 18px 0 }
.figures > div { display: flex; align-items: baseline; gap: 8px }
dt { color: var(--muted-foreground); font-size: 0.8rem }
dd { margin: 0; font-size: 1.35rem; font-weight: 700; font-variant-numeric: tabular-nums; white-space: nowrap }
.figures > .waiting { align-items: center; gap: 4px; margin-left: auto }
.waiting svg { display: block; width: 32px }
.hint { margin: 0; padding: 0 18px 8px; color: #ffe9bd; line-height: 1.35 }

.window { position: relative; display: grid; flex: 1; grid-template: 1fr / minmax(0, 1fr) }
.picture { position: relative }
.window.active { cursor: pointer; touch-action: manipulation; -webkit-tap-highlight-color: transparent }
.window.active.timed { touch-action: none }

.controls { display: flex; align-items: center; gap: 10px; padding: 10px 18px }
.controls :global(button) { min-width: 48px; height: 48px; font-size: 1rem; touch-action: manipulation }
.caption { margin: 0; display: grid; flex: 1; align-content: start; height: 2.7em; line-height: 1.35 }
.caption span { overflow: hidden; text-overflow: ellipsis; white-space: nowrap }
#advice { color: var(--muted-foreground) }
#advice.trap { color: var(--alarm) }
#advice.leaning, #advice.rescue { color: var(--gold); font-weight: 700 }
#advice.elbow { color: var(--ice); font-weight: 700 }

.notice {
  position: absolute;
  inset: auto 12px 56px;
  display: flex;
  flex-wrap: wrap;
  align-items: center;
  justify-content: center;
  gap: 10px 20px;
  width: fit-content;
  margin: auto;
  padding: 12px 20px;
  border: 1px solid #fff2;
  border-radius: 18px;
  background: #0b1a18e6;
  box-shadow: 0 10px 30px #0006;
}

/* No fruit hangs in the picture's top 56 pixels. A card that needs more pushes the picture down. */
.window:has(.above) { grid-template-rows: auto 1fr }
.window:has(.above) .picture { grid-row: 2 }
.notice.above { position: static; z-index: 1; grid-row: 1; max-width: calc(100% - 8px); margin: 4px auto -56px; padding: 6px 8px 6px 16px }
.notice.below { position: static; flex-wrap: nowrap; max-width: calc(100% - 16px); margin-top: 8px; box-shadow: none }
.notice p { margin: 0; font-size: 0.9rem; text-align: center }
.notice h2 { margin: 0; font-size: 1.25rem; text-align: center }

/* Where the board is too narrow for the caption and four buttons, the caption goes above them. */
@media (width < 830px), (960px <= width < 1150px) {
  .controls { flex-wrap: wrap }
  .controls button:not(.icon) { flex: 1 }
  .caption { flex-basis: 100% }
}

/* On a phone, --unit is about a hundredth of the width that the figures and controls have. */
@media (width < 700px), (height < 460px) {
  .board { --unit: 1vw; height: calc(100dvh - 112px) }
  .figures { gap: calc(3 * var(--unit)); padding-inline: 12px }
  .figures > div:not(.waiting) { flex-direction: column; gap: 0; line-height: 1.2 }
  dd { font-size: 1.1rem }
  .waiting svg { width: min(26px, 6 * var(--unit)) }
  .hint { padding-inline: 12px; font-size: 0.9rem }
  .notice.above { gap: 4px 8px; padding-left: 12px }
  .notice.above > :first-child { flex: 1 }
  .notice.above .row { gap: 6px }
  .notice.above :global(button) { padding-inline: 8px }
  .notice.above h2 { font-size: 1rem; line-height: 1.15; text-align: left }
  .notice.below { gap: 10px; padding: 8px 12px }
  .notice.below h2 { font-size: 1rem; text-align: left }
  .notice.below p { font-size: 0.8rem; line-height: 1.3; text-align: left }
  .controls { flex-wrap: wrap; column-gap: 6px; padding: 8px 12px 12px }
  .controls button:not(.icon) { flex: 1; padding-inline: 0 }
  .caption { flex-basis: 100%; font-size: min(1rem, 4 * var(--unit)) }
}

/* On a short phone, the Start card makes the board taller, or it would squash the demo. */
@media (width < 700px) and (height >= 460px) {
  .board:has(.below) { min-height: 560px }
}

/* Held sideways, the picture needs all of the height, so the rest goes beside it. */
@media (height < 460px) and (width >= 560px) {
  .board {
    --unit: 3.2px;
    display: grid;
    grid-template: "window figures" auto "window hint" 1fr "window controls" auto / 1fr 304px;
    height: 100dvh;
    min-height: 260px;
  }

  .window { grid-area: window }
  .figures { grid-area: figures }
  .hint { grid-area: hint }
  .controls { grid-area: controls }
  .controls .wide-only { display: none }

  /* The picture has no room for a game's cards, so they go where a puzzle has its hint. */
  .notice.below, .board:not(:has(.hint)) .notice.above {
    position: absolute;
    inset: 56px auto auto calc(100% + 8px);
    width: 288px;
    max-width: none;
  }
}
