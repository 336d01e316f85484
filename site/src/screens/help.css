.help { width: min(780px, 100vw - 20px); max-width: none }
h2 { font-size: 1.6rem; outline: none }
.steps { display: grid; grid-template-columns: repeat(auto-fit, minmax(180px, 1fr)); gap: 12px }
figure { margin: 0 }
figcaption { margin-top: 6px; font-size: 0.85rem }
