@import "stet/look";

/* The build works out the page's colors from this one. */
@palette { color: #3d4fc4 }

.form-card { max-width: 32rem }
.set-up { width: 100%; max-width: 30rem; margin: 3rem auto }
.brand { display: inline-flex; align-items: center; gap: .5rem; font-weight: 650; text-decoration: none }
.brand svg { color: var(--primary-text) }

/* Signing in */
.welcome { display: flex; flex-wrap: wrap; gap: 2rem 5rem; place-content: center; align-items: center; min-height: 100dvh; padding: 1.5rem }
.welcome .sign-in { margin-inline: 0 }
.pitch { max-width: 28rem; --gap: 1.5rem }
.pitch h1 { font-size: clamp(1.75rem, 5vw, 2.5rem); line-height: 1.1 }
.pitch ul { display: grid; gap: .75rem; padding: 0; list-style: none; color: var(--muted-foreground) }
.pitch li { display: flex; gap: .75rem }
.pitch li svg { flex: none; margin-top: .2rem; color: var(--primary-text) }
.sign-in { width: 100%; max-width: 24rem; margin-inline: auto }
.signed-out { visibility: hidden }
.sign-in-again { width: 26rem; border: 0; background: none; box-shadow: none }
.sign-in-again[open] { display: grid; gap: 1rem }
.sign-in-again > .row { order: -1 }
.sign-in-again::backdrop { background: var(--background) }
fieldset[name=code] { display: contents }
