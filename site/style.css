@import "stet/look";
@palette { color: #f08a3c; gray: warm }

/* The usual look comes first. "Layouts", below, has all that depends on the window's shape. */

html, body { margin: 0; height: 100%; overflow: hidden; background: #0d0a0b; }

/* A swipe that has nothing left to scroll would otherwise go Back, or reload. A dialog usually keeps
   its swipes from the page, but Chromium then goes Back for them. */
html, body { overscroll-behavior: none; }
dialog, dialog::backdrop { overscroll-behavior: auto; }

canvas { position: fixed; inset: 0; width: 100%; height: 100%; touch-action: none; cursor: grab; }
canvas:active { cursor: grabbing; }

/* The caption, the notebook and the toolbar each have a row, so they never overlap. */
main { --panel-gap: 8px; position: fixed; inset: 14px; display: grid; grid-template: auto minmax(0, 1fr) auto / 100%; gap: var(--panel-gap); align-items: start; }

.glass {
  position: relative;
  border: 1px solid rgb(255 255 255 / 0.12);
  border-radius: 14px;
  color: var(--foreground);
  background: rgb(18 12 12 / 0.93);
  box-shadow: 0 6px 24px rgb(0 0 0 / 0.45);
}

.caption { width: 22rem; padding: 10px 16px 12px; pointer-events: none; }
.caption h1 { margin: 0; font: 500 1.35rem/1.4 Georgia, "Times New Roman", serif; }
.hint, .waiting { margin: 0 0 6px; font-size: 0.82rem; color: var(--muted-foreground); }
.tally { display: flex; flex-wrap: wrap; gap: 0 1rem; margin: 0; padding: 0; list-style: none; font-size: 0.82rem; font-variant-numeric: tabular-nums; }
.tally li { display: flex; align-items: center; gap: 6px; margin: 0; }
.forks::before, .endings::before { content: ""; width: 11px; height: 11px; border: 2px solid; }
.forks::before { border-radius: 50%; color: #27f3ce; }
.endings::before { color: #ff45ad; }
.tints { display: flex; align-items: center; gap: 8px; margin: 6px 0 0; font-size: 0.82rem; }
.tints span { flex: 1; height: 6px; border-radius: 3px; background: linear-gradient(90deg, #a85fe8, #4496ef, #44e0c6, #f6e05f, #fb655f); }
.measures { display: flex; flex-wrap: wrap; justify-content: space-between; column-gap: 8px; margin-top: 4px; font-size: 0.82rem; }
.measures p { margin: 0; }
.share { font-variant-numeric: tabular-nums; }
.scale { display: flex; align-items: center; gap: 8px; }
.scale span { flex: none; box-sizing: border-box; height: 7px; border: solid; border-width: 0 1px 3px; }

.measuring canvas { cursor: crosshair; }
.reticle { position: fixed; inset: 0; width: 14px; height: 14px; margin: auto; border: 2px solid white; border-radius: 3px; rotate: 45deg; box-shadow: 0 0 0 2px #000b, inset 0 0 0 2px #000b; pointer-events: none; }
.map { position: relative; height: 32px; margin-top: 6px; background: linear-gradient(90deg, transparent 92%, #f08a3c), repeating-linear-gradient(#5b5859 0 2px, #47291b 2px 4px); cursor: pointer; pointer-events: auto; touch-action: none; user-select: none; }
.map div { position: absolute; box-sizing: border-box; border: 2px solid white; background: rgb(255 255 255 / 0.2); }
.whereabouts { display: flex; justify-content: space-between; margin: 2px 0 0; font-size: 0.75rem; font-variant-numeric: tabular-nums; color: var(--muted-foreground); }

.tools {
  grid-row: 3;
  justify-self: center;
  display: flex;
  flex-wrap: wrap;
  align-items: center;
  justify-content: center;
  gap: 4px 8px;
  width: max-content;
  max-width: 100%;
  padding: 6px 10px;
}

.tools .icon[aria-pressed="true"] { color: var(--primary-text); }
.measure[aria-pressed="true"] { color: var(--primary-foreground); background: var(--primary); }
.zoom > * { position: static; }
.zoom button { background: none; border-color: transparent; box-shadow: none; }

/* One slider is above the other, so the toolbar needs no more rows than it would with one. */
.sliders label { display: flex; align-items: center; gap: 8px; font-size: 0.82rem; }
.sliders input { width: 9rem; height: 24px; margin: 0 0 0 auto; }
.sliders .number { width: 2.3em; }

/* This is the notebook's panel. It narrows with the window, to stay left of the view's middle. */
.notes { display: flex; flex-direction: column; gap: 6px; width: clamp(16.5rem, 50vw - 30px, 22rem); max-height: 100%; padding: 8px 10px; font-size: 0.82rem; }
.notes p { margin: 0; }
.notes header { display: flex; align-items: center; }
.notes header > :first-child { flex: 1; }
.notes [role="tab"] { min-height: 0; height: 2rem; padding-block: 0; }
.notes [role="tabpanel"] { display: flex; flex-direction: column; min-height: 0; margin: 0; padding: 0; overflow: auto; }
.notes h2 { margin: 0; font: 500 1.05rem/1.4 Georgia, "Times New Roman", serif; }

/* The headings stay in place, and may take three lines, so a row is scrolled to below them. */
.readings { min-height: 0; overflow: auto; scroll-padding-top: 2.75rem; font-variant-numeric: tabular-nums; }
.readings :is(th, td) { height: auto; padding: 1px 3px; font-size: 0.8rem; }
.readings thead th { white-space: normal; vertical-align: top; font-size: 0.7rem; line-height: 1.2; }
.readings tr:has(small) > * { padding-bottom: 1.1rem; }
.readings small { position: absolute; bottom: 2px; left: 8px; white-space: nowrap; color: var(--muted-foreground); }

/* Stet's data table reaches out by --edge on each side, which would make a tab's panel scroll sideways. */
[role="tabpanel"] .readings { --edge: 0px; }

/* An empty table's usual icon and padding would push its words out of sight. */
.readings > div:has(> strong) { min-height: 0; padding: 8px; }
.readings > div:has(> strong) > svg { display: none; }

/* Above the plot, the table gives way first, but keeps room for its headings and its tallest row. */
.notes > .readings { flex: none; }
.notes > .readings:has(tr + tr) { flex-shrink: 10000; min-height: 6.5rem; }

.plot { display: flex; flex-direction: column; min-height: 0; margin: 0; }
[role="tabpanel"] .plot { min-height: 150px; }
.plot > svg { display: block; width: 100%; height: 170px; min-height: 0; }
.plot text { font-size: 12px; text-anchor: middle; fill: var(--foreground); }
.plot .spacings text { text-anchor: end; }
.plot g line { stroke: rgb(255 255 255 / 0.2); }
.plot circle { fill: #45b3ff; stroke: #120c0c; }
.plot circle.chosen { fill: #ffed27; }
.plot line.fit { stroke: #f08a3c; stroke-width: 2; }
.plot line.theory { stroke: #b8b0ac; stroke-dasharray: 4 3; }
.plot figcaption { display: flex; justify-content: center; gap: 1.2rem; margin: 0; font-size: inherit; color: inherit; }
.plot span::before { content: ""; display: inline-block; width: 20px; margin-right: 6px; vertical-align: middle; border-top: 2px solid #f08a3c; }
.plot span.theory::before { border-top: 1px dashed #b8b0ac; }

.about { width: min(29rem, 100vw); font-size: 0.9rem; }
.about::backdrop { background: none; backdrop-filter: none; }
.about header { display: flex; align-items: center; justify-content: space-between; }
.about h2 { margin: 0; font: 500 1.35rem/1.4 Georgia, "Times New Roman", serif; }
.ledger { font-variant-numeric: tabular-nums; }
.ledger tbody tr:last-child { font-weight: 600; }

.no-gpu { position: fixed; top: 45%; left: 0; width: 100%; text-align: center; }

/* ## Layouts

A window gets one layout for each of five things. Go down each list, and take the first that fits. No
block below depends on the order of the others. Sizes are in px, and those that explain a limit are
for a mouse and three readings.

  The notebook's place   LOWER HALF  in an upright or square window
                         BESIDE      the caption, up to 480 high
                         UNDER       the caption

  The notebook's size    TIGHT       up to 389 wide, or 599 high, or both 880 wide and 699 high
                         TABBED      in an upright or square window, or up to 699 high
                         ROOMY       with the plot under the table

  The caption's title    HIDDEN      while the notebook shows, up to 519 high, or both 880 wide and 599 high
                         SHOWN

  The caption's width    SPANNING    up to 600 wide
                         USUAL

  The toolbar            SMALLEST    up to 389 wide, or both 880 wide and 359 high
                         SHORT       up to 880 wide
                         FULL

UNDER, ROOMY, SHOWN, USUAL and FULL are the usual look, and are what a 1280×720 window gets. A 390×800
phone gets LOWER HALF, TABBED, SHOWN, SPANNING and SHORT.

TIGHT and TABBED both give the table and the plot a tab each. That takes other markup, so the switch to
ROOMY is `roomy_window`, in notebook_panel.stet. Stet's look also hides the zoom buttons and the lists
of keys, up to 768 wide.

Why the widths are where they are:
  880  The FULL toolbar needs 872 for one row, with the margins. A narrower window may give the toolbar
       a second row, which is why TIGHT and HIDDEN then begin at a greater height.
  600  It's a round number above any phone's width. The USUAL caption would cover most of that anyway.
  389  The usual phone is 390 wide. A little below that, a touch screen's SHORT toolbar needs three rows.

The heights are round numbers, with some room for a long refusal. The caption is 202 high, or 128
without its title, and a toolbar of one row takes 106 with the margins and gaps.
  699  The ROOMY notebook is 385 high, so it needs 693.
  599  The TABBED one is 197, and needs 505.
  519  The TIGHT one is 169, and needs 477.
  480  Without the title it needs 403, or 439 if the toolbar has two rows.
  359  The smallest phone is 320 high on its side, which leaves the toolbar room for just one row. */

/* LOWER HALF leaves the front and the view's middle clear. The notebook begins at least --clearance
   below the middle, which is usually half a fingertip, so that the middle can be tapped. */
@media (orientation: portrait) {
  main { grid-template-rows: calc(50% + var(--clearance, 24px) - var(--panel-gap)) minmax(0, 1fr) auto; }
  .notes { align-self: end; justify-self: center; width: min(26rem, 100%); }
}

/* BESIDE keeps the caption and the notebook each to its own half, 12px clear of the view's middle. */
@media (orientation: landscape) and (height <= 480px) {
  .caption { grid-area: 1 / 1; }
  .notes { grid-area: 1 / 1 / 3; justify-self: end; }
  .notes, .caption:has(~ .notes) { width: min(22rem, 50% - 12px); }
}

/* TIGHT has room for a refusal and a whole row. It only clears the diamond at the view's middle. */
@media (width <= 389px), (height <= 599px), (width <= 880px) and (height <= 699px) {
  main { --clearance: 12px; }
  .notes { gap: 2px; padding: 3px 4px 6px; font-size: 0.75rem; line-height: 1.25; }
  .notes button { --control-height: 1.75rem; }
  .notes [role="tab"] { height: 1.75rem; }
  .readings { scroll-padding-top: 2.5rem; scrollbar-width: thin; }
  .readings :is(th, td) { width: auto; padding: 0 2px; font-size: 0.75rem; }
  .readings thead th { font-size: 0.625rem; }
  .readings tr:has(small) > * { padding-block: 0 0.75rem; }
  .readings small { bottom: 0; }
}

/* HIDDEN gives the room of the title and the hint to the notebook. A screen reader still has them. */
@media (height <= 519px), (width <= 880px) and (height <= 599px) {
  .caption:has(~ .notes) { padding: 6px 10px; line-height: 1.25; }
  .caption:has(~ .notes) :is(h1, .hint) { position: absolute; clip-path: inset(50%); }
}

/* SPANNING takes the window's whole width, with narrow margins. It makes the ledger fit too. While the
   notebook shows, BESIDE's width and HIDDEN's padding win, since their selector is more specific. */
@media (width <= 600px) {
  main { inset: 8px; }
  .caption { width: calc(100vw - 16px); padding: 6px 12px 8px; }
  .caption h1 { font-size: 1.1rem; }
  .hint, .waiting { margin-bottom: 2px; }
  .ledger table { font-size: 0.72rem; }
}

/* SHORT and SMALLEST both show Measure's icon without its word. */
@media (width <= 880px) {
  .measure span { position: absolute; clip-path: inset(50%); }
}

/* SHORT has shorter sliders, and it closes up under a SPANNING caption. */
@media (389px < width <= 880px) and (height > 359px) {
  .sliders input { width: 7rem; }

  @media (width <= 600px) {
    .tools { gap: 2px 4px; padding-block: 3px; }
  }
}

/* SMALLEST needs at most two rows on the narrowest phones, whichever way up they are. */
@media (width <= 389px), (width <= 880px) and (height <= 359px) {
  main { inset: 8px; }
  .tools { gap: 2px; padding: 3px; }
  .tools button { --control-height: 2.25rem; }
  .segmented > * { padding-inline: 0.4em; font-size: 0.8rem; }
  .sliders label { gap: 4px; }
  .sliders input { width: 5rem; }
}

/* ## High contrast */

/* A high-contrast theme recolors the panels but not a drawing, and takes gradients away. */
@media (forced-colors: active) {
  .plot text { fill: CanvasText; }
  .plot g line { stroke: color-mix(in srgb, CanvasText 60%, Canvas); }
  .plot :is(line.fit, line.theory) { stroke: CanvasText; }
  .plot circle { fill: CanvasText; stroke: Canvas; }
  .plot circle.chosen { fill: Highlight; stroke: Highlight; stroke-width: 4; }
  .tints span, .map { forced-color-adjust: none; outline: 1px solid CanvasText; }
}
