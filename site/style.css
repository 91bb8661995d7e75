@import "stet/look";

@palette { color: #35682d; gray: warm }

:root {
  --font-heading: "Iowan Old Style", Charter, Georgia, serif;
  --paper: light-dark(#f7f4ea, #16150f);
  --held: light-dark(#e6e9f0, #2b303b);
  --held-line: light-dark(#d0d6e3, #3a4150);
  --pin: light-dark(#1d4fd8, #7ea6ff);
  --gold: light-dark(#b9820b, #e9bc4b);
}

/* Wherever a plot is drawn, its look gives it a ground and an ink. */
.look-crop { --ink: #26290f }
.look-crop.shade-0 { --ground: #fbf0bf }
.look-crop.shade-1 { --ground: #f3e28f }
.look-crop.shade-2 { --ground: #dcd571 }
.look-crop.shade-3 { --ground: #b7c560 }
.look-crop.shade-4 { --ground: #8cb055 }
.look-crop.shade-5 { --ground: #4b813e; --ink: #fff }
.look-crop.shade-6 { --ground: #2e6433; --ink: #fff }
.look-border { --ground: light-dark(#e3e8d5, #2c3323); --ink: light-dark(#555f42, #b3bf9c) }
.look-alley { --ground: light-dark(#efe4d3, #352b20); --ink: light-dark(#725c40, #c7b090) }
.look-held { --ground: light-dark(#a9b3c8, #59637a); --ink: light-dark(#3e485c, #cbd3e4) }
.look-missing { --ground: var(--card); --ink: var(--muted-foreground) }
.look-wrong { --ground: #c7381f; --ink: #fff }

html, body { background: var(--paper) }

.app { max-width: 110rem; margin-inline: auto; padding: 0 clamp(.5rem, 2vw, 1.5rem) 1.5rem }

.top { display: flex; flex-wrap: wrap; align-items: center; gap: .5rem .75rem; padding-block: .75rem }
.top > svg { width: 2rem; height: 2rem; color: var(--gold) }
.top hgroup { min-width: 0; max-width: min(26rem, 80vw) }
.top h1 { margin: 0; font-size: 1.25rem; line-height: 1.2 }
.top p { margin: 0; overflow: hidden; text-overflow: ellipsis; white-space: nowrap }

main > .alert { margin: 0 0 .75rem }

.workbench { display: grid; grid-template-columns: minmax(0, 1fr) 23rem; align-items: start; gap: .75rem }
.workbench .stack { --gap: .75rem }
.workbench .card { padding: .875rem 1rem }
.card h2 { margin: 0; font-size: 1.0625rem }

@media (max-width: 60rem) {
  .workbench { grid-template-columns: minmax(0, 1fr) }
}

/* Headings on two lines let every column of the yields fit a laptop. */
.wrapped-headings thead th, .wrapped-headings thead th * { white-space: normal; line-height: 1.2 }
.wrapped-headings thead th * { text-align: inherit }
