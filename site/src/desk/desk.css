.desk { display: flex; flex-wrap: wrap; gap: 0.4rem }
.desk > :global(button) { background: none; color: var(--paper); box-shadow: none }
.desk > :global(button:hover) { background: #ffffff1a }
.desk > :global(button:focus-visible) { outline: 2px solid var(--gold) }

@media (max-width: 40rem) {
  .desk { flex: 1 0 100%; gap: 0; justify-content: space-between }
  .desk > :global(button) { padding-inline: 0.4rem; font-size: 0.95rem }
}
