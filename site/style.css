@import "stet/look";

/* The blue and the yellow are those of the route's waymarks. */
@palette { color: #1d4f9c; gray: warm }

:root {
  --font-heading: "Iowan Old Style", "Palatino Linotype", Palatino, Georgia, serif;
  --waymark: #f4b81c;
}

.brand { font-family: var(--font-heading); font-size: 1.15rem }
.brand svg { box-sizing: content-box; padding: .3rem; border-radius: .4rem; background: #1d4f9c; color: var(--waymark) }
.my-name { max-width: 10rem; overflow: hidden; text-overflow: ellipsis }
.short-form { max-width: 32rem }
.form-dialog { width: 34rem }
.field-pair { display: grid; grid-template-columns: repeat(auto-fit, minmax(9rem, 1fr)); gap: 1rem; align-items: start }
.written { white-space: pre-line; overflow-wrap: anywhere; max-width: 44rem }

.sign-in { width: 100%; max-width: 24rem; margin-inline: auto }
.signed-out { visibility: hidden }
.sign-in-dialog { width: 24rem; padding: 0; border: 0 }
.sign-in-again { width: 26rem; border: 0; background: none; box-shadow: none }
.sign-in-again[open] { display: grid; gap: 1rem }
.sign-in-again > .row { order: -1 }
.sign-in-again::backdrop { background: var(--background) }
fieldset[name=code] { display: contents }
