/* A long list of names scrolls in the room that the rest of the form leaves, so Save stays in sight. */
.effect {
  display: grid;
  align-content: start;
  gap: 0.15rem;
  min-height: 4.2rem;
  max-height: calc(100dvh - 29rem);
  padding: 0.6rem 0.85rem;
  border-radius: 0.6rem;
  background: var(--paper);
  overflow-y: auto;
  overflow-wrap: anywhere;
}
