@import "stet/look";

@palette { color: #1f6f54; gray: warm }

:root {
  --font-heading: "Iowan Old Style", "Palatino Linotype", Charter, Georgia, serif;
  --desk: light-dark(#f5f0e6, #171614);
  --paper: light-dark(#fffefb, #24221f);
}

html, body { background: var(--desk) }
h2 { font-family: var(--font-heading); font-size: 1.3rem }

/* Each shop has a color, which follows it around the page. */
.shop-0 { --shop: light-dark(#b8452f, #f08d77) }
.shop-1 { --shop: light-dark(#5d53b3, #aaa2f0) }
.shop-2 { --shop: light-dark(#477a26, #98cc70) }
.shop-3 { --shop: light-dark(#b03a76, #ee8fbf) }
.shop-4 { --shop: light-dark(#206a9c, #74bbea) }
.shop-5 { --shop: light-dark(#a0650b, #e8b356) }
.shop-6 { --shop: light-dark(#10787a, #62cbcd) }
.shop-7 { --shop: light-dark(#6d6257, #bdb1a4) }
.shop-placed { --shop: var(--muted-foreground) }

.paper {
  background: var(--paper);
  border: 1px solid var(--border);
  border-radius: 0.75rem;
  padding: 1.1rem 1.25rem;
}

.amount { font-variant-numeric: tabular-nums; white-space: nowrap }

/* The delay keeps a quick search from making the figures flicker. */
.stale { opacity: 0.45; transition: opacity 0.2s 0.25s }

.listing {
  display: grid;
  grid-template-columns: minmax(0, 1fr);
  gap: 0.9rem;
  --background: var(--paper);
  --card: var(--paper);
}

.listing > header { display: flex; flex-wrap: wrap; align-items: center; gap: 0.5rem }
.listing > header h2 { flex: 1; margin: 0; white-space: nowrap }

dialog.editor { width: min(38rem, 100vw - 1.5rem); max-width: none }
.editor .fields { display: flex; align-items: start; gap: 0.75rem }
.editor .fields > * { flex: 1; min-width: 0; margin: 0 }
.editor footer .danger { margin-inline-end: auto }
.editor textarea { min-height: 10rem; max-height: 45dvh }
