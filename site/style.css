@import "stet/look";

@palette { color: #0b6a8a; gray: warm }

:root {
  --held: light-dark(#a44a06, #f5b066);
  --radius: 10px;
  --font-size: 15px;
  --font-heading: "Iowan Old Style", Charter, Georgia, serif;
}

h1, h2, p, li { overflow-wrap: anywhere }
.date { white-space: nowrap }
.brand { display: flex; align-items: center; gap: .5rem; font: 700 1.2rem var(--font-heading); color: var(--primary-text); text-decoration: none }
.account-link { display: flex; align-items: center; gap: .5rem; color: inherit; text-decoration: none }
.pair { display: grid; grid-template-columns: repeat(auto-fit, minmax(11rem, 1fr)); gap: 1rem; align-items: start }
.pair :is(input, select) { width: 100% }
form.card { max-width: none; align-content: start }

/* Signing in */
.welcome { display: grid; grid-template-columns: 1.6fr 1fr; gap: 3rem 2rem; align-content: center; align-items: center; max-width: 66rem; min-height: 100dvh; margin-inline: auto; padding: 2rem 1.25rem }
.welcome .house-rules { grid-column: 1 / -1 }
.welcome .scenery { align-self: stretch; align-content: start; gap: 1rem; padding: clamp(1.25rem, 3vw, 2.25rem); padding-block-end: 22%; border-radius: 16px; background-size: 100% auto, auto }
.welcome .brand { color: inherit }
.welcome h1 { font-size: clamp(1.7rem, 4vw, 2.7rem); line-height: 1.12 }
.sign-in { width: 100%; max-width: 24rem; margin-inline: auto }
.signed-out { visibility: hidden }
.sign-in-again { width: 26rem; border: 0; background: none; box-shadow: none }
.sign-in-again[open] { display: grid; gap: 1rem }
.sign-in-again > .row { order: -1 }
.sign-in-again::backdrop { background: var(--background) }
fieldset[name=code] { display: contents }

/* How it works */
.house-rules { display: grid; grid-template-columns: repeat(auto-fit, minmax(16rem, 1fr)); gap: 1.5rem; margin: 1rem 0 0; padding: 0 }
.house-rules li { display: grid; grid-template-columns: auto 1fr; column-gap: .85rem; align-content: start; margin: 0 }
.house-rules svg { grid-row: span 2; width: 2.5rem; height: 2.5rem; padding: .6rem; border-radius: 50%; color: var(--primary-text); background: color-mix(in srgb, var(--primary) 12%, transparent) }
.house-rules span { color: var(--muted-foreground) }

/* A trip's banner and its card */
.scenery { display: grid; gap: .4rem; padding: 1.5rem; color: white; background: url(./hills.svg) right bottom / auto 100% no-repeat, linear-gradient(110deg, #083c50, #0b6a8a) }
.scenery :is(h1, h2) { margin: 0; color: inherit }
.where-and-when { display: flex; flex-wrap: wrap; gap: .2rem 1.1rem; margin: 0 }
.where-and-when > span { display: flex; align-items: center; gap: .35rem }
.trip-cards { display: grid; grid-template-columns: repeat(auto-fill, minmax(min(20rem, 100%), 1fr)); gap: 1.25rem }
.trip-card { display: grid; grid-template-rows: 1fr auto; overflow: hidden; border: 1px solid var(--border); border-radius: 14px; background: var(--card); color: inherit; text-decoration: none }
.trip-card:hover { border-color: var(--primary) }
.trip-card .scenery { align-content: start; padding: 1.25rem 1.25rem 3.25rem; background-size: auto 4.5rem, auto }
.trip-card .two-lines { padding: .9rem 1.25rem }
.trip-card .badge { justify-self: start; margin-block-start: .5rem }
.trip-card h2 { font-size: 1.35rem }
.banner { overflow: hidden; border: 1px solid var(--border); border-radius: 14px; background: var(--card) }
.banner h1 { font-size: 2.1rem }
.banner nav { display: flex; gap: clamp(1rem, 3vw, 1.75rem); padding-inline: clamp(1.1rem, 3vw, 1.5rem); overflow-x: auto }
.banner nav a { padding-block: .75rem .6rem; border-block-end: 3px solid transparent; color: var(--muted-foreground); font-weight: 500; text-decoration: none; white-space: nowrap }
.banner nav a:is(:hover, [aria-current]) { color: var(--foreground) }
.banner nav a[aria-current] { border-color: var(--primary) }

/* Large figures */
.figures { display: flex; flex-wrap: wrap; gap: 1rem 3rem; margin: 0 }
.figures > div { display: grid; align-content: start; gap: .1rem }
.figures dt { color: var(--muted-foreground); font-weight: 400 }
.figures dd { margin: 0; font-size: clamp(1.5rem, 3.5vw, 2.1rem); font-weight: 650; line-height: 1.2; letter-spacing: -.02em }
.held { color: var(--held) }
.standing { display: grid; grid-template-columns: repeat(auto-fit, minmax(min(24rem, 100%), 1fr)); gap: 1.5rem 2.5rem; align-items: center }
.card.waiting { border-color: var(--held); background: color-mix(in srgb, var(--held) 5%, var(--card)) }

/* What someone is to pay or get */
.position { display: grid; justify-items: start; gap: .2rem; overflow-wrap: anywhere }
.position small { color: var(--muted-foreground) }
.trip-card .position { padding: .75rem 1.25rem; border-block-start: 1px solid var(--border) }

/* People */
:is(.people, .history, .requests, .settle-up, .old-totals) li { align-items: center; min-height: 3.75rem }
.mark { border: 1px solid; vertical-align: middle }
.people header { min-height: 2.4rem }
.turn { display: grid; place-content: center; flex: none; width: 2rem; height: 2rem; border: 2px dashed var(--held); border-radius: 50%; color: var(--held); font-weight: 700 }
.requests li { flex-wrap: wrap }
.requests .guest { flex: 1 1 12rem }
.requests .guest small { white-space: normal } /* so that no part of an address is cut off */
.requests .alert { margin-block: .4rem 0; white-space: normal }
.plan-line span { white-space: normal }
.invite-link { display: grid; grid-template-columns: 1fr auto; gap: .5rem }

/* Tables */
.two-lines { display: inline-grid; padding-block: .3rem; white-space: normal }
.two-lines small { color: var(--muted-foreground) }
.cell-row { display: inline-flex; flex-wrap: wrap; align-items: center; gap: .2rem .5rem; white-space: nowrap }
.last-day { min-width: 3.2rem }
.row-buttons { display: inline-flex }
.row-buttons button { margin: 0 }
.data-table td { white-space: normal; overflow-wrap: anywhere } /* so that nothing is cut off */

/* Cost by cost. A column is as wide as its shares, names wrap, and the table scrolls sideways. */
.share-grid { margin-inline: 0; padding-inline: 0 } /* or shares would show to the left of the names */
.share-grid table { table-layout: auto; min-width: 0 }
.share-grid th:first-child { width: 0 } /* so that any spare room goes to the shares */
.share-grid .share { white-space: nowrap }
.share-grid b { display: block; width: min(14rem, 36vw); padding-block: .4rem }
.share-grid .payer { width: max-content; max-width: 8rem; margin-inline-start: auto; white-space: normal; overflow-wrap: anywhere }

@media (max-width: 48rem) {
  .welcome { grid-template-columns: 1fr; gap: 2rem }
  .scenery { padding: 1.1rem 1.1rem 2rem; background-size: auto 3rem, auto }
}
