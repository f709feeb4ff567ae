.wanted { --tag: #fde4da; display: grid; gap: .5rem; margin: 0; padding: 0; list-style: none }
.wanted li { display: grid; grid-template-columns: auto 1fr; align-items: start; gap: .75rem; margin: 0 }
.wanted li + li { padding-top: .5rem; border-top: 1px solid var(--border) }
.wanted small { display: block; text-align: center }
.wanted dl { display: grid; grid-template-columns: 4.5rem 1fr; align-items: center; gap: .25rem; margin: .2rem 0 0 }
.wanted dt, .wanted dd { margin: 0; font-size: .85rem }

.bar {
  display: block;
  min-width: max-content;
  padding: .2rem .6rem;
  border-radius: .25rem 1rem 1rem .25rem;
  background: var(--tartan);
  color: white;
  font-size: .85rem;
  font-weight: 600;
}
