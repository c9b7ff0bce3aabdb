@import "stet/look";

@palette { color: #4cc9f0; gray: cool }

:root { --spacing: 3.5px; --font-size: 0.875rem; --radius: 6px }

.app { display: flex; flex-direction: column; gap: 0; height: 100dvh; padding: 0; border: 0; border-radius: 0 }
.app > main { display: flex; flex: 1; min-height: 0 }

.masthead {
  display: flex;
  flex-wrap: wrap;
  align-items: center;
  gap: 0.5rem 1rem;
  padding: 0.55rem 1rem;
  border-bottom: 1px solid var(--border);
}

.masthead h1 { display: flex; align-items: center; gap: 0.5rem; margin: 0; font-size: 1rem }
.masthead h1 svg { color: var(--primary-text) }
.masthead p { flex: 1; min-width: 12rem; margin: 0; overflow-wrap: anywhere }

.workbench { flex: 1; min-width: 0 }
.stage { display: flex; flex-direction: column; height: 100%; min-width: 0 }
.toolbar { display: flex; flex-wrap: wrap; align-items: center; gap: 0.4rem 0.75rem; padding: 0.6rem 1rem }

.toolbar .zoom { display: flex; align-items: center; margin-left: auto }
.toolbar .zoom span { margin: 0 0.2rem 0 0.6rem }

dialog.roomy { width: min(44rem, 100vw - 2rem); max-width: none }
dialog.roomy form { --code-min-height: 12rem; --code-max-height: 12rem }
dialog.roomy .alert { overflow-wrap: anywhere }
dialog.help { width: min(28rem, 100vw) }
dialog.help p { margin: 0.7rem 0 }
.fields { display: grid; grid-template-columns: repeat(auto-fit, minmax(11.5rem, 1fr)); align-items: start; gap: 1rem }

.swatch { display: inline-block; flex: none; width: 0.7rem; height: 0.7rem; border-radius: 2px }
.swatch.mixed { background: linear-gradient(90deg, #4cc9f0, #7ee081, #ffb03b, #ff6b9d) }

@media (width < 56rem) {
  .app { height: auto }
  .app > main { display: block }
  .workbench { height: 50rem }
}

@media (width < 36rem) {
  .toolbar { column-gap: 0 }
  .toolbar, .toolbar button { font-size: 0.78rem }
  .toolbar .segmented button { padding-inline: 0.45rem }
  .toolbar .segmented svg { display: none }
}

/* Without their icons, the masthead's buttons fit on one row. */
@media (width < 26rem) {
  .masthead > .row > button:not(.icon) { padding-inline: 0.45rem }
  .masthead > .row > button:not(.icon) svg { display: none }
}
