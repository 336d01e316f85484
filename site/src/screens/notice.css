/* This is how every card looks. Each kind places itself in the rows of the board's window. */
.notice {
  display: flex;
  align-items: center;
  justify-content: center;
  gap: 10px 20px;
  width: fit-content;
  border: 1px solid #fff2;
  border-radius: 18px;
  background: #0b1a18e6;
}

h2 { margin: 0; font-size: 1.25rem; text-align: center }
p { margin: 0; font-size: 0.9rem; text-align: center }
.pause-card, .end-card { flex-wrap: wrap; box-shadow: 0 10px 30px #0006 }

/* The Start card is outside the picture, so it hides none of the demo. */
.start-card { grid-area: below; max-width: calc(100% - 16px); margin: 8px auto auto; padding: 12px 20px }

/* The Paused card floats over the foot of the picture, and may hide fruit. */
.pause-card { position: absolute; inset: auto 12px 56px; margin: auto; padding: 12px 20px }

/* The end card lies over the picture's headroom, where no fruit hangs. If it needs more than that,
   it pushes the picture down. */
.end-card {
  z-index: 1;
  grid-area: above;
  max-width: calc(100% - 8px);
  margin: 4px auto calc(-1 * var(--headroom));
  padding: 6px 8px 6px 16px;
}

/* On a phone, the cards that take room from the picture are more compact. */
@media (width < 700px), (height < 460px) {
  .start-card { gap: 10px; padding: 8px 12px }
  .start-card h2 { font-size: 1rem; text-align: left }
  .start-card p { font-size: 0.8rem; line-height: 1.3; text-align: left }

  .end-card { gap: 4px 8px; padding-left: 12px }
  .end-card > :first-child { flex: 1 }
  .end-card h2 { font-size: 1rem; line-height: 1.15; text-align: left }
  .end-card .row { gap: 6px }
  .end-card :global(button) { padding-inline: 8px }
}

/* Held sideways, the picture has no room to give. A game's cards go beside it, under the figures,
   but a puzzle has its hint there, so its end card stays above the tree. */
@media (height < 460px) and (width >= 560px) {
  .start-card, :global(.board:not(:has(.hint))) .end-card {
    position: absolute;
    inset: 56px auto auto calc(100% + 8px);
    grid-area: picture;
    width: 288px;
    max-width: none;
  }
}
