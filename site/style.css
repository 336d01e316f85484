@import "stet/look";

@palette { color: #2c8a60 }

:root, .app {
  --foliage: #112a24;
  --gold: #ffc457;
  --ice: #8fe3ff;
  --alarm: #ff8577;
  --dusk: linear-gradient(#111b33, #222a52 45%, #4d3a63 70%, #a85f62 90%, #16352c 97%);
  --primary-hover: #ffd584;
  --ring: #b97c14;
  --primary: var(--gold);
  --primary-foreground: #2a1a00;
  --font-size: 16px;
  --radius: 12px;
  --font-heading: "Iowan Old Style", "Palatino Linotype", Palatino, Georgia, serif;
}

html, body, .app { background: #0b1a18 }

.app {
  display: grid;
  grid-template: auto 1fr / minmax(0, 1fr);
  gap: 12px;
  max-width: 1700px;
  min-height: 100dvh;
  margin: auto;
  padding: 12px 20px 20px;
}

h1 { font-size: 1.75rem; white-space: nowrap }
h1 em { display: inline-block; rotate: 5deg; color: var(--gold) }
