@import "stet/look";

/* The build works out the page's colors from this one. */
@palette { color: #3d4fc4 }

main.flow section:not(.stage) { border-top: 1px solid var(--border) }
.form-card { max-width: 32rem }
.set-up { width: 100%; max-width: 30rem; margin: 3rem auto }
.brand { display: inline-flex; align-items: center; gap: .5rem; font-weight: 650; text-decoration: none }

/* Signing in */
.welcome { display: flex; flex-wrap: wrap; gap: 2rem 5rem; place-content: center; align-items: center; min-height: 100dvh; padding: 1.5rem; background: linear-gradient(150deg, var(--selected), var(--background) 70%) }
.welcome .sign-in { margin-inline: 0 }
.pitch { max-width: 28rem; --gap: 1.5rem }
.pitch h1 { font-size: clamp(1.75rem, 5vw, 2.5rem); line-height: 1.1 }
.pitch ul { display: grid; gap: .75rem; padding: 0; list-style: none; color: var(--muted-foreground) }
.pitch li { display: flex; gap: .75rem }
.pitch li svg { flex: none; margin-top: .2rem; color: var(--primary-text) }
.sign-in { width: 100%; max-width: 24rem; margin-inline: auto }
.signed-out { visibility: hidden }
.sign-in-again { width: 26rem; border: 0; background: none; box-shadow: none }
.sign-in-again[open] { display: grid; gap: 1rem }
.sign-in-again > .row { order: -1 }
.sign-in-again::backdrop { background: var(--background) }
fieldset[name=code] { display: contents }

/* A business, as a coordinator sees it */
.business-bar { display: flex; flex-wrap: wrap; gap: .5rem 1.5rem; align-items: center; justify-content: space-between; padding: .5rem .5rem .5rem 1rem; border-radius: var(--radius); background: var(--selected) }
.business-bar :is(strong, nav, a) { display: flex; align-items: center; gap: .4rem }
.business-bar a { padding: .3rem .7rem; border-radius: var(--radius); color: inherit; text-decoration: none }
.business-bar a:is(:hover, [aria-current]) { background: var(--card) }

/* Numbers */
.digits { color: var(--muted-foreground); font-variant-numeric: tabular-nums; white-space: nowrap }
.number-name strong { margin-inline-end: .25rem; font-weight: 550; overflow-wrap: anywhere }

.two-lines { display: grid; padding-block: .25rem; line-height: 1.35 }
.two-lines small:not(.danger) { color: var(--muted-foreground) }
.actions { --gap: .25rem; flex: none; flex-wrap: nowrap }
.list li:has(.actions) { align-items: center }
.list li:has(.actions) > div:first-child { flex: 1 1 14rem }
.list li .actions { min-width: 8.25rem; justify-content: end }
@media (width < 40rem) {
  .list li:has(.actions) { flex-wrap: wrap }
  .list li .actions { justify-content: start }
}
.moved-share { display: inline-flex; gap: .75rem; align-items: center }
.moved-share progress { width: 6rem }
.rivals { display: block; margin-bottom: 1.25rem; max-height: 9rem; overflow: auto; list-style: none }
dialog .rivals { margin-bottom: 0 }
.facts { display: flex; flex-wrap: wrap; gap: .5rem 1.75rem; margin: 0; padding: .75rem 1rem; border-radius: var(--radius); background: var(--muted) }
.facts dt { color: var(--muted-foreground); font-size: .85em; font-weight: normal }
.facts dd { margin: 0; overflow-wrap: anywhere }
.facts .note { flex-basis: 100% }

/* Each stage of a batch, and each standing of a number, has a color for marks and one for behind text. */
.rejected { --mark: var(--destructive); --soft: var(--destructive-soft) }
.waiting, .stage-held_up { --mark: var(--warning-mark); --soft: var(--warning-soft) }
.accepted, .stage-ready { --mark: var(--success-mark); --soft: var(--success-soft) }
.scheduled, .stage-scheduled { --mark: var(--primary-text); --soft: var(--selected) }
.moved, .stage-moved { --mark: var(--input); --soft: var(--muted) }
:is(.dot, .stage h2)::before { content: ""; display: inline-block; width: .5rem; height: .5rem; margin-inline-end: .4rem; border-radius: 50%; background: var(--mark); vertical-align: .08em }

/* The batches screen */
.steps { display: grid; grid-template-columns: repeat(auto-fit, minmax(14rem, 1fr)); gap: 1rem; padding: 0; list-style: none; counter-reset: step }
.steps li { display: grid; gap: .4rem; align-content: start; margin: 0; counter-increment: step }
.steps li::before { content: counter(step); display: grid; place-items: center; width: 2rem; height: 2rem; border-radius: 50%; background: var(--selected); color: var(--primary-text); font-weight: 650 }
.steps p { color: var(--muted-foreground) }
.progress-bar { display: flex; gap: 3px; height: .625rem }
.progress-bar span { min-width: .625rem; border-radius: 1rem; background: var(--mark) }
.board { display: grid; grid-template-columns: minmax(0, 1.45fr) repeat(3, minmax(0, 1fr)); gap: .75rem; margin-top: 1rem }
.stage { display: flex; flex-direction: column; gap: .5rem; margin: 0; padding: .5rem; border: 0; border-radius: calc(var(--radius) + .35rem); background: var(--muted) }
.stage > *, .batch > *, .batch p { margin: 0 }
.stage > header { display: flex; gap: .5rem; align-items: baseline; justify-content: space-between; padding: .35rem .5rem }
.stage h2 { margin: 0; font-size: 1em }
.stage small { color: var(--muted-foreground); white-space: nowrap }
.stage > p { padding: 0 .5rem .5rem }
@media (width < 64rem) { .board { grid-template-columns: repeat(2, minmax(0, 1fr)) } }
@media (width < 40rem) { .board { grid-template-columns: minmax(0, 1fr) } }
.batch { display: flex; flex-direction: column; gap: .55rem; padding: .75rem }
.batch h3 a { display: flex; gap: .5rem; justify-content: space-between; color: inherit; text-decoration: none; overflow-wrap: anywhere }
.batch h3 a:hover { color: var(--primary-text) }
.batch h3 svg { flex: none; margin-top: .1rem; color: var(--muted-foreground) }
.batch h4 { margin-bottom: -.3rem; color: var(--muted-foreground); font-size: .85em; font-weight: 500 }
.chips, .holdups { display: flex; flex-wrap: wrap; gap: .35rem; margin: 0; padding: 0; list-style: none }
.chips li { max-width: 100%; margin: 0; padding: .1rem .55rem; overflow: hidden; border: 1px solid var(--border); border-radius: 1rem; font-size: .85em; text-overflow: ellipsis; white-space: nowrap }
.holdup { display: flex; flex-basis: 100%; gap: .6rem; align-items: start; margin: 0; padding: .6rem .7rem; border-radius: var(--radius); background: var(--soft) }
.holdup > svg { flex: none; margin-top: .2rem; color: var(--mark) }
.holdup > div { flex: 1; min-width: 0 }
.holdup button { background: var(--card); box-shadow: 0 0 0 1px var(--mark) }
.holdup p { font-size: .9em; overflow-wrap: anywhere }

.batch-date { display: flex; flex-wrap: wrap; gap: .5rem 1rem; align-items: center; justify-content: space-between }
.batch-date:empty { display: none }
.batch-date p { display: flex; gap: .5rem; margin: 0 }
.batch-date p > svg { flex: none; margin-top: .15rem; color: var(--muted-foreground) }
.batch-date a { color: inherit }
.batch-date strong { font-weight: 600 }
.batch-date span span { white-space: nowrap }
.moving { max-height: 11rem; margin: 0; padding: .6rem 1rem; overflow: auto; border-radius: var(--radius); background: var(--muted); list-style: none }
.at-start { margin-inline-end: auto }

/* Picking a date */
.day-picker.skeleton { height: 21rem }
.day-picker header { display: flex; align-items: center; justify-content: space-between; margin: 0 }
.day-picker header > * { margin: 0 }
.day-picker [role=row] { display: grid; grid-template-columns: repeat(7, minmax(0, 1fr)); gap: 2px; margin-top: 2px; text-align: center }
.day-picker [role=columnheader] { color: var(--muted-foreground); font-size: .85em }
.day-picker [role=grid] button { display: flex; flex-direction: column; gap: 0; align-items: center; justify-content: center; width: 100%; height: 100%; min-height: 2.9rem; padding: .15rem 0; border-radius: var(--radius); background: var(--selected); font-weight: 600; line-height: 1.1; text-align: center; white-space: normal }
.day-picker [role=grid] button[aria-disabled=true] { background: none; color: var(--muted-foreground); font-weight: normal; opacity: 1 }
.day-picker [role=grid] button[aria-pressed=true]:not([aria-disabled=true]) { background: var(--primary); color: var(--primary-foreground) }
.day-picker button:focus-visible { position: relative }
.day-picker [aria-current] span { text-decoration: underline }
.day-picker small { font-size: .75rem; line-height: 1 }
.day-picker ~ p { margin: 0 }
@media (width < 40rem) {
  .day-picker { margin-inline: -1rem }
  .day-picker small { width: min-content }
}

/* One batch */
.back { display: inline-flex; gap: .35rem; align-items: center; justify-self: start; align-self: start; text-decoration: none }
.batch-header h1 { overflow-wrap: anywhere }
.batch-header h1 .badge { vertical-align: .3em; letter-spacing: normal }
.batch-header .batch-date { margin: 0 }
.blockers h2 { margin: 0; font-size: 1em }
.blockers > button { align-self: start; justify-self: start }
.blockers { --gap: .5rem }
.side-by-side { display: grid; grid-template-columns: repeat(auto-fit, minmax(min(20rem, 100%), 1fr)); gap: .5rem }
.numbers small, .links div { white-space: normal; overflow-wrap: anywhere }
.call-map { margin: 1rem 0 0; overflow: hidden; border: 1px solid var(--border); border-radius: var(--radius); background: var(--muted) }
.call-map figcaption { display: flex; gap: 1.5rem; margin: 0; padding: .4rem 1rem; border-top: 1px solid var(--border); background: var(--card) }
.key::before { content: ""; display: inline-block; width: 1.5rem; margin-inline-end: .5rem; border-top: 2px solid var(--muted-foreground); vertical-align: middle }
.key.rings::before { border-top: 2px dashed var(--primary-text) }
.wire { fill: none; stroke: var(--muted-foreground); stroke-width: 1.5 }
.wire.forwards { marker-end: url(#arrow) }
.wire.rings { stroke: var(--primary-text); stroke-dasharray: 5 4 }
#arrow { fill: var(--muted-foreground) }
.box rect { fill: var(--card); stroke: var(--mark) }
.box:is(.rejected, .waiting) rect { fill: var(--soft); stroke-width: 2 }
.box text { fill: var(--muted-foreground); font-size: 11px }
.box .name { fill: var(--foreground); font-size: 14px; font-weight: 600 }

/* The agenda */
.agenda-day > header { flex-wrap: wrap; gap: .25rem 1rem }
.day-load { --gap: .5rem; margin: 0 }
.agenda-day h2 .muted { font-weight: normal }
.agenda-day h2 .badge { vertical-align: .1em }
.booking { display: flex; flex-wrap: wrap; gap: 0 1.5rem; padding: .25rem 1rem }
.booking header { display: grid; flex: 1 1 12rem; gap: .4rem; place-content: start; justify-items: start; margin: 0; padding-top: .7rem }
.booking h3 a { color: inherit; text-decoration: none; overflow-wrap: anywhere }
.booking ul { flex: 4 1 22rem; min-width: 0; margin: 0 }
.booking small { white-space: normal }

/* The provider's calendar */
.calendar-form h2 { margin: 0 }
.closed-dates ul { display: flex; flex-wrap: wrap; gap: .5rem 1rem; margin: 0; padding: 0; list-style: none }
.closed-dates li { display: flex; flex-wrap: wrap; gap: .25rem; align-items: center; margin: 0 }
.closed-dates input { width: auto }
.closed-dates > button { justify-self: start; align-self: start }

/* The history */
.history { padding: 0; list-style: none }
.history li { display: flex; gap: .75rem; align-items: start; margin: 0; padding-block: .6rem; border-bottom: 1px solid var(--border) }
.history li > span { display: grid; flex: none; place-items: center; width: 1.75rem; height: 1.75rem; border-radius: 50%; background: var(--soft, var(--muted)); color: var(--mark, var(--muted-foreground)) }
.history p, .steps :is(h2, p) { margin: 0 }
.history li > div { flex: 1; min-width: 0; padding-top: .2rem; overflow-wrap: anywhere }
.history :is(q, details, time) { color: var(--muted-foreground) }
.history :is(details, summary) { margin: 0; padding: 0; border: 0; font-weight: normal }
.history summary { min-height: 0; width: fit-content }
.history time { padding-top: .25rem; font-size: .9em; white-space: nowrap }

/* A dialog may be drawn in a table's cell, whose styles it would inherit. */
.form-dialog { width: 34rem; white-space: normal; text-align: start; color: var(--foreground); font-size: var(--font-size); font-weight: normal }
.form-dialog > h2 { margin-bottom: 1rem; overflow-wrap: anywhere }
.picker { display: grid; gap: .35rem }
.picker input { width: 100% }
.paperwork-fields legend { font-weight: 600 }
.paperwork-fields { display: grid; grid-template-columns: 1fr 1fr; gap: .75rem; align-items: start }
.paperwork-fields > div:nth-of-type(n + 3) { grid-column: 1 / -1 }
