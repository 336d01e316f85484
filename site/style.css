@import "stet/look";

@palette { color: #2c8a60 }

:root, .app {
  --foliage: #112a24;
  --gold: #ffc457;
  --ice: #8fe3ff;
  --alarm: #ff8577;
  --dusk: linear-gradient(#111b33, #222a52 45%, #4d3a63 70%, #a85f62 90%, #16352c 97%);
  --primary-hover: #ffd584;
  --primary: var(--gold);
  --primary-foreground: #2a1a00;
  --font-size: 16px;
  --radius: 12px;
  --font-heading: "Iowan Old Style", "Palatino Linotype", Palatino, Georgia, serif;
}

html, body, .app, dialog { background: #0b1a18 }

.app {
  display: grid;
  grid-template: auto 1fr / minmax(0, 1fr);
  gap: 12px;
  max-width: 1700px;
  min-height: 100dvh;
  margin: auto;
  padding: 12px 20px 20px;
}

h1 { margin: 0 20px 0 0; font-size: 1.75rem; white-space: nowrap }
h2, h3 { font-family: var(--font-heading) }
h1 em { display: inline-block; rotate: 5deg; color: var(--gold) }

header { display: flex; flex-wrap: wrap; align-items: center; gap: 0 8px; min-height: 44px }

.screen { display: grid; margin: 0; padding: 0; grid-template-columns: minmax(0, 1fr) 310px; gap: 12px }
aside { display: grid; align-content: start; gap: 12px }

.tile { display: grid; align-content: start; gap: 8px; padding: 16px; border-radius: 18px; background: var(--foliage) }
.tile h2 { margin: 0; font-size: 1.25rem }
.tile p { font-size: 0.9rem }

.choice { display: grid; gap: 0 8px; grid-template-columns: 1fr auto; padding: 7px 12px; border-radius: 10px; background: #ffffff0a; text-align: left }
.choice:hover { background: #ffffff18 }
.choice[aria-pressed="true"] { box-shadow: inset 0 0 0 2px var(--gold) }
.choice small { grid-column: 1 / 3; color: var(--muted-foreground); font-size: 0.8rem }
.record { color: var(--gold); font-size: 0.9rem }

/* Stet's look exempts a pressed button from a high-contrast theme, so it must name the theme's colors. */
@media (forced-colors: active) {
  .choice[aria-pressed="true"] { border-color: Highlight; background: ButtonFace; box-shadow: inset 0 0 0 4px Highlight; color: ButtonText }
  .choice[aria-pressed="true"] * { color: inherit }
}

@media (width < 960px) {
  .screen { grid-template-columns: minmax(0, 1fr) }
  aside { grid-template-columns: repeat(auto-fit, minmax(280px, 1fr)) }
}

@media (width < 700px) {
  .app { gap: 8px; padding: 8px }
  h1 { flex-basis: 100%; margin: 0 4px; font-size: 1.45rem }
}
