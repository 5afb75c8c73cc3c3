.result {
  display: grid;
  grid-template-columns: 1fr fit-content(48%);
  gap: 0 0.5rem;
  align-items: center;
  padding: 0.25rem 0.7rem;
  border-left: 6px solid var(--role);
  border-radius: 4px;
  background: #fffdf6;
  line-height: 1.2;
}

.result small { color: var(--faded-ink); font-size: 0.9em }

.result strong {
  grid-area: 1 / 2 / 3;
  color: var(--role);
  font: 700 1.1em var(--font-heading);
  text-align: end;
}

.role-onlooker strong { color: var(--faded-ink) }
