@import "stet/look";

/* The blue and the yellow are those of the route's waymarks. */
@palette { color: #1d4f9c; gray: warm }

:root {
  --font-heading: "Iowan Old Style", "Palatino Linotype", Palatino, Georgia, serif;
  --waymark: #f4b81c;
  --good: light-dark(#1c6b45, #6fd3a0);
  --fair: light-dark(#855a00, #f0c05a);
  --poor: light-dark(#b3321f, #ff9483);
}

.brand { font-family: var(--font-heading); font-size: 1.15rem }
.brand svg { box-sizing: content-box; padding: .3rem; border-radius: .4rem; background: #1d4f9c; color: var(--waymark) }
.my-name { max-width: 10rem; overflow: hidden; text-overflow: ellipsis }
.short-form { max-width: 32rem }
.form-dialog { width: 34rem }
.field-pair { display: grid; grid-template-columns: repeat(auto-fit, minmax(9rem, 1fr)); gap: 1rem; align-items: start }
.written { white-space: pre-line; overflow-wrap: anywhere; max-width: 44rem }
.cards { display: grid; grid-template-columns: repeat(auto-fill, minmax(min(20rem, 100%), 1fr)); gap: 1rem }
.cards > * { align-content: start }
.with-aside { display: grid; gap: 1.5rem; align-items: start; grid-template-columns: minmax(0, 1fr) }
@media (min-width: 56rem) { .with-aside { grid-template-columns: minmax(0, 1fr) 21rem } }

/* Ratings and reviews */
.good { --tone: var(--good) }
.fair { --tone: var(--fair) }
.poor { --tone: var(--poor) }
.rating {
  display: inline-flex; align-items: center; gap: .25em; padding: .1em .55em; border-radius: 1em;
  font-weight: 600; font-variant-numeric: tabular-nums; white-space: nowrap;
  color: var(--tone, var(--muted-foreground));
  background: color-mix(in srgb, currentColor 11%, transparent);
}
.rating svg { width: .9em; height: .9em; fill: currentColor }
.score .rating { font-size: 1.4rem }
.stars { display: inline-flex; gap: 1px }
.stars svg, .star-picker svg { color: var(--input) }
svg.lit { color: light-dark(#c98f00, var(--waymark)); fill: var(--waymark) }
.review { display: grid; grid-template-columns: auto minmax(0, 1fr) auto; align-items: start; gap: .5rem .75rem; padding-top: 1rem; border-top: 1px solid var(--border) }
.review > div:first-of-type { display: grid; gap: .35rem }
@media (max-width: 40rem) { .review > .moderate { grid-column: 2 } }
.byline { display: flex; flex-wrap: wrap; align-items: center; gap: .25rem .6rem; overflow-wrap: anywhere }
.star-picker { display: flex; flex-wrap: wrap; align-items: center; gap: 0 }
.star-picker label { position: relative; padding: .2rem; border-radius: var(--radius) }
.star-picker label:has(:focus-visible) { outline: 2px solid var(--ring) }
.star-picker input { position: absolute; inset: 0; width: 100%; height: 100%; margin: 0; opacity: 0; cursor: pointer }
.star-picker svg { width: 1.75rem; height: 1.75rem; pointer-events: none }
.star-picker > small { margin-inline-start: .4rem }

/* Signing in */
.sign-in { width: 100%; max-width: 24rem; margin-inline: auto }
.signed-out { visibility: hidden }
.sign-in-dialog { width: 24rem; padding: 0; border: 0 }
.sign-in-again { width: 26rem; border: 0; background: none; box-shadow: none }
.sign-in-again[open] { display: grid; gap: 1rem }
.sign-in-again > .row { order: -1 }
.sign-in-again::backdrop { background: var(--background) }
fieldset[name=code] { display: contents }
