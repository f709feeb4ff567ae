.welcome { display: grid; grid-template-columns: 6fr 5fr; align-items: center; min-height: 100dvh; padding: 0 }
.welcome > :global(.sign-in) { width: calc(100% - 2rem); margin-block: 2rem }

/* The rings are the lanes of a track's bend. */
.pitch {
  display: grid;
  align-content: center;
  align-self: stretch;
  gap: 1.25rem;
  padding: clamp(1.5rem, 6vw, 5rem);
  background:
    repeating-radial-gradient(circle at 100% 100%, transparent 0 4.5rem, rgb(255 255 255 / .16) 4.5rem 4.7rem),
    var(--tartan);
  color: white;
}

.pitch > :global(.spike) { --laces: var(--tartan); width: clamp(4.5rem, 10vw, 8rem); height: auto }
.pitch h1 { margin: 0; font-size: clamp(2rem, 5vw, 4.25rem); line-height: 1 }
.pitch p { max-width: 26rem; margin: 0; font-size: 1.25rem }
.relay { display: flex; align-items: center; gap: .4rem }

.how { padding: 1.25rem }
.how ol { display: grid; gap: 1rem; margin: 0; padding: 0; list-style: none; counter-reset: step }
.how li { position: relative; margin: 0; padding-inline-start: 2.25rem; counter-increment: step }
.how li strong { display: block }

.how li::before {
  position: absolute;
  inset-inline-start: 0;
  color: var(--primary-text);
  font: italic 800 1.6rem/1 var(--font-heading);
  content: counter(step);
}

@media (width < 48rem) {
  .welcome { grid-template-columns: 1fr; align-content: start }
}
