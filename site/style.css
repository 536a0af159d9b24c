@import "stet/look";

/* The blue and the yellow are those of the route's waymarks. */
@palette { color: #1d4f9c; gray: warm }

:root {
  --font-heading: "Iowan Old Style", "Palatino Linotype", Palatino, Georgia, serif;
  --waymark: #f4b81c;
  --good: light-dark(#1c6b45, #6fd3a0);
  --fair: light-dark(#855a00, #f0c05a);
  --poor: light-dark(#b3321f, #ff9483);
}

.brand { font-family: var(--font-heading); font-size: 1.15rem }
.brand svg { box-sizing: content-box; padding: .3rem; border-radius: .4rem; background: #1d4f9c; color: var(--waymark) }
.my-name { max-width: 10rem; overflow: hidden; text-overflow: ellipsis }
.short-form { max-width: 32rem }
.form-dialog { width: 34rem }
.pasted { min-height: 10rem; max-height: 45vh }
.periods li small { white-space: normal; overflow-wrap: anywhere }
.field-pair { display: grid; grid-template-columns: repeat(auto-fit, minmax(9rem, 1fr)); gap: 1rem; align-items: start }
.written { white-space: pre-line; overflow-wrap: anywhere; max-width: 44rem }
.card :is(p, ul), .principles :is(p, h2) { margin-block: 0 }
main > .alert { max-width: none }
main > .written { margin-bottom: 1.25rem }
.cards { display: grid; grid-template-columns: repeat(auto-fill, minmax(min(20rem, 100%), 1fr)); gap: 1rem }
.cards > * { align-content: start }
.with-aside { display: grid; gap: 1.5rem; align-items: start; grid-template-columns: minmax(0, 1fr) }
@media (min-width: 56rem) { .with-aside { grid-template-columns: minmax(0, 1fr) 21rem } }

/* Ratings and reviews */
.good { --tone: var(--good) }
.fair { --tone: var(--fair) }
.poor { --tone: var(--poor) }
.rating {
  display: inline-flex; align-items: center; gap: .25em; padding: .1em .55em; border-radius: 1em;
  font-weight: 600; font-variant-numeric: tabular-nums; white-space: nowrap;
  color: var(--tone, var(--muted-foreground));
  background: color-mix(in srgb, currentColor 11%, transparent);
}
.rating svg { width: .9em; height: .9em; fill: currentColor }
.score .rating { font-size: 1.4rem }
.stars { display: inline-flex; gap: 1px }
.stars svg, .star-picker svg { color: var(--input) }
svg.lit { color: light-dark(#c98f00, var(--waymark)); fill: var(--waymark) }
.review { display: grid; grid-template-columns: auto minmax(0, 1fr) auto; align-items: start; gap: .5rem .75rem; padding-top: 1rem; border-top: 1px solid var(--border) }
.review > div:first-of-type { display: grid; gap: .35rem }
.review > .moderate { max-width: 15rem; justify-content: end }
@media (max-width: 40rem) { .review > .moderate { grid-column: 2; max-width: none; justify-content: start } }
.byline { display: flex; flex-wrap: wrap; align-items: center; gap: .25rem .6rem; overflow-wrap: anywhere }
.moderated { --gap: .6rem }
.moderated .review { padding-top: 0; border-top: 0 }
.star-picker { display: flex; flex-wrap: wrap; align-items: center; gap: 0 }
.star-picker label { position: relative; padding: .2rem; border-radius: var(--radius) }
.star-picker label:has(:focus-visible) { outline: 2px solid var(--ring) }
.star-picker input { position: absolute; inset: 0; width: 100%; height: 100%; margin: 0; opacity: 0; cursor: pointer }
.star-picker svg { width: 1.75rem; height: 1.75rem; pointer-events: none }
.star-picker > small { margin-inline-start: .4rem }

/* Plans */
.hero h1 { font-size: 1.6rem }
@media (max-width: 40rem) { .hero:not(.roomy) p { display: none } }
.hero.roomy { padding-block: clamp(.5rem, 4vw, 2.5rem) .5rem }
.hero.roomy h1 { font-size: clamp(1.8rem, 4.5vw, 3rem); line-height: 1.1 }
.hero.roomy p { font-size: 1.15rem; margin-top: .5rem }
.trip-form { display: grid; gap: 1rem; align-items: start; max-width: none; border-top: 4px solid var(--waymark) }
.picker { display: grid; gap: .3rem; grid-template-columns: minmax(0, 1fr) }
.picker input { width: 100% }
@media (min-width: 40rem) { .trip-form { grid-template-columns: 1fr 1fr } }
@media (min-width: 68rem) {
  .trip-form { grid-template-columns: 1fr 1fr 8rem 10.5rem auto }
  .trip-form > button { margin-top: 1.6rem }
}
.principles { gap: 2rem; padding-top: 1rem }
.principles > div { display: grid; gap: .4rem }
.principles svg { width: 1.5rem; height: 1.5rem; color: var(--primary-text) }
.trip-title { font-family: var(--font-heading); font-size: 1.75rem; line-height: 1.15 }
.trip-header { margin-block: 2rem 1rem }
.stats { margin-bottom: 1.25rem }
.toned { color: var(--tone) }
.place { display: grid; min-width: 0; justify-items: start; overflow-wrap: anywhere }
.place a { font-weight: 600; color: inherit; text-decoration: none }
.place a:hover { text-decoration: underline }
.itinerary { padding-block: .5rem }
.itinerary ol { margin: 0; padding: 0; list-style: none }
.itinerary li, .set-out {
  position: relative; display: grid; grid-template-columns: 5.5rem minmax(0, 1fr) auto 5.5rem;
  align-items: center; gap: 0 .75rem; margin: 0; padding: .6rem 0 .6rem 1.5rem;
}
.itinerary li::before, .set-out::before { content: ""; position: absolute; inset: 0 auto 0 5px; border-left: 2px solid var(--waymark) }
.set-out::before { top: 50% }
.itinerary li:last-child::before { bottom: 50% }
.itinerary li::after, .set-out::after {
  content: ""; position: absolute; left: 0; top: calc(50% - 6px); width: 12px; height: 12px;
  border-radius: 50%; background: var(--primary-text);
}
.set-out::after, .itinerary li.rest::after { box-sizing: border-box; background: var(--card); border: 2px solid var(--primary-text) }
.day { display: grid; color: var(--muted-foreground) }
.night { display: grid; justify-items: end; white-space: nowrap }
.rest-button { justify-self: start; min-height: 1.5rem; font-size: .85rem }
.itinerary .rest-button { grid-column: 2 / -1 }
@media (max-width: 40rem) {
  .itinerary li, .set-out { grid-template-columns: auto minmax(0, 1fr) auto; gap: 0 .6rem }
  .itinerary .day { grid-area: 1 / 1; display: flex; gap: .5rem; align-items: baseline }
  .itinerary .length { grid-area: 1 / 2; text-align: start }
  .itinerary .place { grid-area: 2 / 1 / 3 / 3 }
  .itinerary .night { grid-area: 1 / 3 / 3 / 4 }
  .itinerary .rest-button { grid-column: 1 / -1 }
}
.obstacle { --gap: .5rem; border-inline-start: 4px solid var(--poor) }
.closure, .last-night { overflow-wrap: anywhere }
.problems, .last-night { margin-bottom: 1.5rem }
.problems .row { justify-content: space-between }
.past-nights, .saved-stops { max-width: 44rem }
.saved-stops li { flex-wrap: nowrap }
.saved-stops .day { flex: 0 0 4.75rem }
.offers, .later-start, .improvement, .past-nights, .saved-stops { --gap: .6rem }
.offer {
  display: flex; align-items: center; justify-content: space-between; gap: 1rem; padding: .6rem .75rem;
  border: 1px solid var(--border); border-radius: var(--radius); text-decoration: none;
}
.offer:hover { background: var(--muted) }

/* Signing in */
.sign-in { width: 100%; max-width: 24rem; margin-inline: auto }
.signed-out { visibility: hidden }
.sign-in-dialog { width: 24rem; padding: 0; border: 0 }
.sign-in-again { width: 26rem; border: 0; background: none; box-shadow: none }
.sign-in-again[open] { display: grid; gap: 1rem }
.sign-in-again > .row { order: -1 }
.sign-in-again::backdrop { background: var(--background) }
fieldset[name=code] { display: contents }
