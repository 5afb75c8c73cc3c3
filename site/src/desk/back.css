/* It stays in the corner as the page scrolls, which it does on a phone to follow the focus. The
   title leaves room for it. */
.back { position: sticky; top: 0.6rem; z-index: 6; height: 0; outline: none }

button {
  gap: 0.25rem;
  width: var(--back-width);
  min-height: 2.1rem;
  padding: 0;
  border: 1px solid #ffffff59;
  background: var(--night);
  box-shadow: none;
  color: var(--paper);
  font-size: 0.95rem;
  vertical-align: top;
}

button:hover:enabled { background: #28434a }
button:focus-visible { outline: 2px solid var(--gold) }
button:disabled { border-color: #ffffff24; color: #7b8a8e; opacity: 1 }
