@import "stet/look";

/* The build works out the page's colors from this one. `stet doc PAGE-PARTS.look` has the other settings, and the classes. */
@palette { color: #0b6a99; gray: warm }

:root { --water: color-mix(in srgb, #2ba7e0 70%, var(--card)); --font-size: 15px; --radius: 0.6rem }

.card :is(h2, h3, p) { margin-block: 0 }
.card > header { margin-bottom: 0 }

dialog.roomy { width: 38rem }
dialog.roomy form { max-width: none }

/* A few labeled figures, side by side. */
.facts { display: grid; grid-template-columns: repeat(auto-fit, minmax(4.25rem, 1fr)); gap: 0 0.5rem }
.facts > div { display: grid; grid-row: span 2; grid-template-rows: subgrid; gap: 0 }
.facts dt { color: var(--muted-foreground); font-size: 0.8rem }
.facts dd { margin: 0; font-weight: 600 }

.cards, .field-pairs { display: grid; gap: 1rem }
.cards { grid-template-columns: repeat(auto-fill, minmax(min(24rem, 100%), 1fr)); padding: 0; list-style: none }
.field-pairs { grid-template-columns: repeat(auto-fit, minmax(min(15rem, 100%), 1fr)) }

/* A table cell with a second line. */
.lines { display: inline-grid; justify-items: start; gap: 0.1rem; white-space: normal }
.lines small { color: var(--muted-foreground); font-weight: 400 }

.date { white-space: nowrap }

/* Cells that wrap, so that a table needn't scroll sideways. What people type may break anywhere. */
:is(th, td):is(.typed, .sentence) { white-space: normal }
:is(th, td).typed { min-width: 6em; overflow-wrap: anywhere }

:is(th, td) .phone {
  display: inline-block;
  width: max-content;
  max-width: 10em;
  overflow-wrap: anywhere;
  white-space: normal;
  text-decoration: inherit;
}

/* A booking is a paragraph, but in the table it's spaced and wrapped as the other cells' text is. */
.tankers .booking { margin-block: 0; text-wrap: inherit }

/* The Tankers table needs a wide window. Otherwise it's kept narrow enough for its rows to be cards. */
@media (width < 68rem) {
  .tankers { max-width: 48rem }
}

@media (width >= 68rem) {
  .tankers .sentence { width: 19% }
}

/* A field can't set its groups of digits apart, so all of its text goes from left to right. */
.as-typed { direction: ltr; unicode-bidi: bidi-override }

address { display: grid; gap: 0.5rem; font-style: normal; white-space: pre-line; overflow-wrap: anywhere }
.with-icon { display: flex; gap: 0.6rem }
.with-icon > svg { flex: none; margin-top: 0.2em; color: var(--muted-foreground) }

/* A main column with a narrower one beside it, which goes below on a small screen. */
.two-panes {
  display: grid;
  grid-template-columns: minmax(0, 1fr);
  align-items: start;
  gap: 1.25rem;
  max-width: none;
}

@media (width >= 56rem) {
  .two-panes { grid-template-columns: minmax(0, 8fr) minmax(0, 5fr) }
}

.account-link { display: flex; align-items: center; gap: 0.5rem; color: inherit; text-decoration: none }

.optional-name { max-width: 13rem; overflow: hidden; text-overflow: ellipsis; white-space: nowrap }

/* On a narrow phone, the app's name takes two lines, so that the buttons stay on the screen. */
@media (width < 40rem) {
  .brand { flex-shrink: 1; min-width: 0 }
  .brand .optional-name { line-height: 1.25; white-space: normal }
}

/* On a tablet, the links need all of the bar. */
@media (40rem <= width < 75rem) {
  .optional-name { display: none }
}

.sign-in { width: 100%; max-width: 24rem; margin-inline: auto }
.signed-out { visibility: hidden }
.sign-in-again { width: 26rem; border: 0; background: none; box-shadow: none }
.sign-in-again[open] { display: grid; gap: 1rem }
.sign-in-again > .row { order: -1 }
.sign-in-again::backdrop { background: var(--background) }
fieldset[name=code] { display: contents }
