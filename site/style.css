@import "stet/look";

/* Jamaica's green. The build works out the page's other colors from it, and the flag's gold is the accent. */
@palette { color: #0a7a3d; gray: warm }

:root { --gold: #f6c21c; --forest: #0b3320; --radius: 0.625rem; --font-size: 0.9375rem }

/* Signing in */
.lobby { display: grid; min-height: 100dvh; grid-template-rows: auto 1fr }
.lobby > aside { display: grid; gap: 1.25rem; align-content: center; padding: clamp(1.5rem, 6vw, 5rem); color: #e6f2ea; background: var(--forest); border-block-end: 6px solid var(--gold) }
.lobby > aside p { max-width: 30rem; margin: 0 }
.lobby > main { width: min(28rem, 100%); align-self: center }
.wordmark { display: flex; gap: 0.5rem; align-items: center; font-size: 1.125rem; font-weight: 700; color: var(--gold) }
.motto { font-size: clamp(1.375rem, 3.4vw, 2.75rem); font-weight: 700; line-height: 1.15; color: white }
@media (min-width: 52rem) {
  .lobby { grid-template: 1fr / 1fr 1fr }
  .lobby > aside { border-block-end: 0; border-inline-end: 6px solid var(--gold) }
}
.sign-in { width: 100%; max-width: 24rem; margin-inline: auto }
.signed-out { visibility: hidden }
.sign-in-again { width: 26rem; border: 0; background: none; box-shadow: none }
.sign-in-again[open] { display: grid; gap: 1rem }
.sign-in-again > .row { order: -1 }
.sign-in-again::backdrop { background: var(--background) }
fieldset[name=code] { display: contents }

/* The frame */
.shell > header, .shell > header > nav { background: var(--forest) }
.shell > header > nav > a { color: #c3d8ca }
.shell > header > nav > a[aria-current] { color: white }
.shell > header > nav > a[aria-current] > svg { color: var(--gold) }
.brand > svg { color: var(--forest); background: var(--gold) }
.shell > header > nav > a:is([aria-current], :hover) { background: rgb(255 255 255 / 0.12) }
.problem { display: grid; gap: 1rem; justify-items: center; padding: 4rem 1rem; text-align: center }
.account { justify-content: space-between }
.account > a { display: flex; gap: 0.5rem; align-items: center; color: inherit; text-decoration: none }
.sections { display: flex; gap: 1.5rem; border-block-end: 1px solid var(--border) }
.sections > a { padding-block: 0.5rem; margin-block-end: -1px; font-weight: 500; color: var(--muted-foreground); text-decoration: none; border-block-end: 2px solid transparent }
.sections > a[aria-current] { color: var(--foreground); border-color: var(--primary) }
.heading { display: flex; flex-wrap: wrap; gap: 0.25rem 0.75rem; align-items: baseline; margin-inline-end: auto }
.season { padding-inline: 0; color: var(--muted-foreground); font-size: 1rem }
.back { display: inline-flex; gap: 0.375rem; align-items: center; text-decoration: none }
.facts { display: flex; flex-wrap: wrap; gap: 0.25rem 1.25rem }
.facts > span { display: inline-flex; gap: 0.375rem; align-items: center }
.mine { font-weight: 700 }

/* A table's cell with a second, smaller line */
.two-lines { display: inline-grid; justify-items: start }
.two-lines > small { color: var(--muted-foreground); font-weight: 400 }

/* Forms */
.short-form { max-width: 26rem }
.form-dialog { width: 30rem }
.form-dialog form > p { margin: 0 }
.pair { display: grid; grid-template-columns: repeat(auto-fit, minmax(10rem, 1fr)); gap: 1rem }

/* The treasurer's first steps */
.steps { display: grid; gap: 1.25rem; padding: 0; list-style: none; counter-reset: step }
.steps > li { display: grid; grid-template-columns: 2.25rem 1fr; gap: 0 1rem; justify-items: start; margin: 0; font-weight: 600; counter-increment: step }
.steps > li::before { content: counter(step); grid-row: span 2; display: grid; place-items: center; width: 2.25rem; height: 2.25rem; color: var(--forest); background: var(--gold); border-radius: 50% }
.steps small { font-size: 0.875rem; font-weight: 400; color: var(--muted-foreground) }

/* The figures at the top of a screen */
.headlines { gap: 1rem }
.headlines > div { padding: 1rem 1.25rem; background: var(--card); border: 1px solid var(--border); border-radius: 1rem }
.headlines > .lead { color: white; background: var(--forest); border-color: var(--forest); print-color-adjust: exact }
.lead > :is(dt, dd + dd) { color: #c3d8ca }
.lead > dt + dd { color: var(--gold) }
@media (max-width: 68rem) {
  .headlines { grid-template-columns: 1fr 1fr; gap: 0.625rem }
  .headlines > div { padding: 0.75rem }
  .headlines > :is(.lead, :nth-child(2):last-child) { grid-column: 1 / -1 }
  .headlines > div:not(.lead) > dt + dd { font-size: 1.125rem }
}
.statement { align-items: center }

/* A match */
.result { display: grid; gap: 0.75rem }
.result > :not(dialog) { margin: 0 }
.verdict { font-size: 1.25rem; font-weight: 600 }
.ticks { gap: 0.5rem 1rem }

/* What a journey has really cost. It lines up as its cell does, in a table or on a card. */
.spent > .two-lines { justify-items: stretch }
.spent .badge { vertical-align: baseline }
.above-fare { font-weight: 700 }

/* A fare that's edited in its row. Its button shows once there's something to save. */
.fare { display: flex; flex-wrap: wrap; gap: 0.5rem; align-items: center; justify-content: end }
.fare > .input { flex: 0 1 9.5rem; min-width: 0 }
.fare input { text-align: end }
.fare.is-saved > button { visibility: hidden }
@media (max-width: 40rem) {
  .fare { flex-direction: column-reverse; align-items: stretch }
  .fare > .input { flex: none }
  .fare input { width: 6rem }
  .fare.is-saved > button { display: none }
}
.trip { display: grid; gap: 0.875rem; align-content: start }
.trip > :not(dialog), .trip h3 { margin: 0 }
.trip, .trip .row { --gap: 0.5rem }
.trip > header { justify-content: space-between }
.trip > button { justify-self: start }
.route { display: flex; gap: 0.5rem; align-items: center }
.note { overflow-wrap: anywhere }
.history { padding-block-start: 0.875rem; border-block-start: 1px solid var(--border) }
.history > h4 { margin: 0 0 0.5rem; font-size: inherit }
.history > ol { display: grid; gap: 0.5rem; margin: 0; padding: 0; list-style: none }
.history li { margin: 0 }

/* Figures that lead to a total */
.sum { display: grid; gap: 0.5rem; margin: 0 }
.sum > div { display: flex; gap: 1rem; justify-content: space-between }
.sum dt { color: inherit; font-size: inherit; font-weight: inherit }
.sum dd { margin: 0; font-variant-numeric: tabular-nums; white-space: nowrap }
.sum > .total { padding-block-start: 0.5rem; font-weight: 700; border-block-start: 1px solid var(--border) }

/* A club's buttons for recording money */
.recording { display: flex; flex-wrap: wrap; gap: 0.375rem; align-items: center; padding-block: 0.5rem; text-align: start; white-space: normal }
