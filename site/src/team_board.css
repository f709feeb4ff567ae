.wanted { --tag: #fde4da; display: grid; gap: .5rem; margin: 0; padding: 0; list-style: none }
.wanted li { display: grid; grid-template-columns: auto 1fr 4.25rem; align-items: center; gap: .6rem; margin: 0 }
.wanted small { text-align: end }

.bar {
  display: block;
  min-width: max-content;
  padding: .2rem .6rem;
  border-radius: .25rem 1rem 1rem .25rem;
  background: var(--tartan);
  color: white;
  font-size: .85rem;
  font-weight: 600;
}
