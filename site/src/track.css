figure { margin: 0 }
figcaption { margin-top: .4rem; color: var(--muted-foreground); font-size: .85rem }

.track {
  --stride: 6.75rem;  /* From the pair that a runner takes to the one that they pass on. */
  margin: 0;
  padding: 0;
  overflow: hidden;
  border-radius: var(--radius);
  background: var(--tartan);
  color: white;
  list-style: none;
}

.track > li {
  display: grid;
  grid-template-columns: 2rem 11rem 1fr 8.5rem;
  align-items: center;
  gap: .4rem .75rem;
  margin: 0;
  padding: .6rem 1rem;
}

.track > li + li { border-top: 2px solid rgb(255 255 255 / .75) }
.track > .mine { background: var(--tartan-dark) }
.lane-number { font: italic 800 1.6rem/1 var(--font-heading); opacity: .85 }
.who { overflow-wrap: anywhere }
.course { min-width: 0 }

.leg {
  display: grid;
  grid-template-columns: 5rem 1.75rem 5rem;
  grid-template-rows: 2.1rem auto;  /* The sizes line up, whether or not a kind is under them. */
  place-items: center;
  margin-inline-start: calc(var(--lane) * min(var(--stride), (100% - 11.75rem) / var(--gaps)));
}

.leg small { justify-self: start; color: inherit }
.baton, .given { display: grid; grid-row: span 2; align-self: start; justify-items: center }
.baton :global(.kind-tag) { padding: .15rem 0 0; border: 0; color: inherit }
.given :global(.size-tag) { --tag: var(--tartan); color: white; box-shadow: inset 0 0 0 1.5px white }

.answer {
  display: inline-flex;
  align-items: center;
  justify-self: end;
  gap: .35rem;
  padding: .15rem .65rem;
  border-radius: 1rem;
  background: rgb(0 0 0 / .2);
  font-size: .85rem;
  font-weight: 600;
}

.answer.agreed { background: #dcf7e3; color: #14532d }

@media (width < 48rem) {
  .track > li { grid-template-columns: 1.25rem 1fr auto; padding-inline: .75rem }
  .course { grid-area: 2 / 1 / 3 / -1 }
}
