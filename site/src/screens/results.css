.results { width: min(1080px, 100vw - 20px); max-width: none }
h2 { font-size: 1.9rem; outline: none }
.trees { display: grid; grid-template-columns: repeat(3, 1fr); gap: 12px }
article { display: grid; grid-template-rows: auto 1fr; gap: 6px; padding: 14px; border-radius: 16px; background: var(--foliage) }
h3 { font-size: 1.15rem }
strong { font-size: 2.4rem; line-height: 1 }
#yours { box-shadow: inset 0 0 0 2px var(--gold) }
#yours strong { color: var(--gold) }
.buried { margin: 6px 0 0; color: var(--alarm); font-size: 0.9rem }
.detail { font-size: 0.9rem }
.score { padding-top: 10px; border-top: 1px solid #fff2 }
ol { margin: 6px 0 0; padding: 0; list-style: none; font-size: 0.9rem }
li { margin: 0; break-inside: avoid }

/* However long the working is, the buttons stay in view. */
@media (width >= 700px) and (height >= 460px) {
  footer { position: sticky; bottom: 0; background: #0b1a18; box-shadow: 0 8px 0 18px #0b1a18, 0 -11px #fff2 }
}

/* On a phone, each picture takes all the width that it can, so that its numbers can be read. */
@media (width < 700px) {
  .results { padding-inline: 12px }
  h2 { font-size: 1.4rem }
  .trees { grid-template-columns: 1fr; gap: 8px }
  article { gap: 4px; padding: 8px }
  strong { font-size: 1.5rem }
  .detail, .score { margin: 0 }
}
