@import "stet/look";

/* The build works out the page's colors from this one, which is the red of a running track. */
@palette { color: #b93a1e; gray: warm }

:root {
  --radius: .65rem;
  --tartan: light-dark(#b4432a, #8a3320);
  --tartan-dark: light-dark(#7f2815, #561c0f);
}

h1, .brand { font-style: italic; font-weight: 800; letter-spacing: -.02em }
.brand .spike { width: 2.4rem; height: auto; color: var(--primary-text) }
.me { text-decoration: none }
.card.stack > :not(dialog) { margin-block: 0 }
main > .alert { max-width: none }
.slim { max-width: 34rem }
.halves { display: grid; grid-template-columns: repeat(auto-fit, minmax(min(22rem, 100%), 1fr)); align-items: start; gap: 1rem }
.halves > * { max-width: none }
.size-and-model { display: grid; grid-template-columns: 7.5rem 1fr; gap: 1rem }
.ticks { display: grid; grid-template-columns: repeat(2, minmax(0, 7.5rem)); gap: .5rem 1rem }

/* A pair of shoes */
.spike .laces { fill: none; stroke: var(--laces, var(--background)); stroke-width: 1.8; stroke-linecap: round }

.size-tag {
  --laces: var(--tag, white);
  display: inline-flex;
  flex: none;
  align-items: center;
  justify-content: center;
  gap: .25rem;
  width: 5rem;
  height: 2.1rem;
  border-radius: .45rem;
  background: var(--tag, white);
  color: #7f2815;
  font-size: 1rem;
}

.size-tag .spike { width: 1.9rem; height: auto }
.kind-tag { display: inline-block; padding: 0 .5rem; border: 1px solid; border-radius: 1rem; color: var(--primary-text); font-size: .8rem; font-weight: 600; white-space: nowrap }
.pair { --tag: #fde4da; display: flex; align-items: center; gap: .75rem; min-width: 0; overflow-wrap: anywhere }
.pair small { display: block; color: var(--muted-foreground) }
.swap { display: grid; grid-template-columns: repeat(auto-fit, minmax(15rem, 1fr)); gap: .75rem }
.swap > div { --gap: .4rem; padding: .85rem 1rem; border-radius: var(--radius); background: var(--muted) }
.eyebrow { color: var(--muted-foreground); font-weight: 700; letter-spacing: .06em; text-transform: uppercase }
.meeting, .reminder { display: flex; align-items: center; gap: .5rem; overflow-wrap: anywhere }
.meeting .badge, .reminder svg { flex: none }
.meeting svg { flex: none; color: var(--primary-text) }
.past > summary { display: flex; align-items: center; gap: .75rem }
.past > summary .pair { flex: 1; font-weight: normal }
.shelved { flex-wrap: wrap }
.shelved > .pair { flex: 1 1 16rem }
/* Each name has a box of its own, so no script, mark or line break in one can move it past the arrow. */
.transfer > span { flex: 1; min-width: 0 }
.transfer strong { display: block; white-space: nowrap }
.transfer :is(.giver, .taker) { display: inline-block; max-width: calc(50% - 1em); vertical-align: top; white-space: normal; overflow-wrap: anywhere }
.transfer small { display: block; color: var(--muted-foreground) }
.empty .spike { width: 4.5rem; height: auto }

/* Signing in */
.sign-in { width: 100%; max-width: 24rem; margin-inline: auto }
.signed-out { visibility: hidden }
.sign-in-again { width: 26rem; border: 0; background: none; box-shadow: none }
.sign-in-again[open] { display: grid; gap: 1rem }
.sign-in-again > .row { order: -1 }
.sign-in-again::backdrop { background: var(--background) }
fieldset[name=code] { display: contents }
