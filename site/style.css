@import "stet/look";

@palette { color: #ffc457 }

:root, .app {
  --foliage: #112a24;
  --gold: #ffc457;
  --ice: #8fe3ff;
  --alarm: #ff8577;
  --background: #0b1a18;
  --foreground: #f4efe2;
  --card: var(--foliage);
  --popover: var(--foliage);
  --muted: #1b3a32;
  --muted-foreground: #a9c2b6;
  --accent: #24483e;
  --border: #2a4a41;
  --sidebar: var(--foliage);
  --primary-text: var(--gold);
  --primary: var(--gold);
  --primary-foreground: #2a1a00;
  --radius: 12px;
  --font-heading: "Iowan Old Style", "Palatino Linotype", Palatino, Georgia, serif;
}

.app {
  display: grid;
  grid-template: auto 1fr / minmax(0, 1fr);
  gap: 12px;
  max-width: 1700px;
  min-height: 100dvh;
  margin: auto;
  padding: 12px 20px 20px;
}

h1 { font-size: 1.75rem; white-space: nowrap }
h1 em { display: inline-block; rotate: 5deg; color: var(--gold) }
