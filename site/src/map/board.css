.board { position: relative }

#map {
  display: block;
  width: 100%;
  outline: none;
  cursor: crosshair;
  touch-action: none;
  user-select: none;
  -webkit-user-select: none;
}

#map:focus-visible { outline: 3px solid var(--pine); outline-offset: -3px }
#map.editing { cursor: move }
#map.locked { cursor: default }

.prompt {
  position: absolute;
  top: 0.5rem;
  left: 50%;
  margin: 0;
  padding: 0.3rem 0.8rem;
  border-radius: 1rem;
  background: var(--pine);
  color: var(--cream);
  font-size: 0.85rem;
  white-space: nowrap;
  pointer-events: none;
  translate: -50%;
}
