.strip {
  grid-area: strip;
  display: flex;
  align-items: center;
  min-height: 9.8rem;
  border-radius: 12px;
  background: #e4d7b9;
}

ol {
  display: flex;
  gap: 0.7rem;
  min-width: 0;
  margin: 0;
  padding: 0.7rem;
  overflow: auto hidden;
  list-style: none;
  scrollbar-width: thin;
}

.waiting {
  margin: auto;
  padding: 1rem;
  color: #5f5343;
  font: italic 1.1rem var(--font-heading);
  text-align: center;
}

.outcome { flex: none }

@media (width < 40rem) {
  .strip { flex-direction: column; align-items: stretch }
}
