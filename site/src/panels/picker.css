.picker { flex: 1; min-width: 0; gap: 0.3rem; margin: 0; padding: 0; border: 0; background: none; box-shadow: none }

.picker :global([role=tab]) {
  flex-direction: column;
  gap: 0.1rem;
  flex: 1 1 auto;
  width: 2.9rem;
  min-width: 0;
  height: 2.6rem;
  padding: 0;
  border: 0;
  border-radius: 8px;
  background: #ffffff14;
  box-shadow: none;
  color: var(--cream);
}

.picker :global([role=tab]:hover) { background: #ffffff30 }
.picker :global([role=tab][aria-selected=true]) { background: var(--cream); color: var(--pine) }

.number { font-weight: 700; line-height: 1.1 }

.pips { display: flex; gap: 3px }
.pips i { width: 7px; height: 8px; border-radius: 1px; background: currentColor; opacity: 0.22 }
.pips .lit { background: #e9a91c; opacity: 1 }
