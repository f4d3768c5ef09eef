.legend { display: grid; gap: 0.3rem; margin: auto 0 0; padding: 0; list-style: none }

li {
  display: flex;
  align-items: center;
  gap: 0.7rem;
  margin: 0;
  color: var(--faded-ink);
  font-size: 0.85rem;
  line-height: 1.3;
}

svg { flex: none; width: 2.75rem }

/* The rule sheet says the same, so the key gives way to the postcards where room is short. */
@media (width < 56rem) or (height < 44rem) {
  .legend { display: none }
}
