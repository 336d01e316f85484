.results { width: min(1080px, 100vw - 20px); max-width: none }
h2 { font-size: 1.9rem; outline: none }
.trees { display: grid; grid-template-columns: repeat(3, 1fr); gap: 12px }
article { display: grid; grid-template-rows: auto 1fr; gap: 6px; padding: 14px; border-radius: 16px; background: var(--foliage) }
h3 { font-size: 1.15rem }
strong { font-size: 2.4rem; line-height: 1 }
#yours { box-shadow: inset 0 0 0 2px var(--gold) }
#yours strong { color: var(--gold) }
.buried { margin: 6px 0 0; color: var(--alarm); font-size: 0.9rem }
.detail { font-size: 0.9rem }
.score { padding-top: 10px; border-top: 1px solid #fff2 }

@media (width < 700px) {
  h2 { font-size: 1.4rem }
  .trees { grid-template-columns: 1fr; gap: 8px }
  article { grid-template-columns: 1fr 1.2fr; gap: 2px 8px; padding: 10px }
  strong { font-size: 1.5rem }
  .portrait { grid-area: 1 / 2 / 4 }
}
