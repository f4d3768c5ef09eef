.postcard {
  position: relative;
  flex: 0 0 10rem;
  margin: 0;
  padding: 0.35rem;
  border-radius: 3px;
  background: white;
  box-shadow: 0 1px 4px #3a312850;
  line-height: 1.2;
  rotate: -1.3deg;
  animation: arrive 0.35s ease-out;
}

.postcard:nth-child(even) { rotate: 1.3deg }
@keyframes arrive { from { opacity: 0; scale: 0.7; rotate: 9deg } }

svg { display: block; width: 100% }
strong { display: block; margin-top: 0.25rem; font: 700 1.05rem/1.15 var(--font-heading) }
small { font: italic 0.85rem var(--font-heading); color: var(--faded-ink) }

.postage {
  position: absolute;
  top: 0.6rem;
  right: 0.6rem;
  min-width: 1.5rem;
  padding: 0.25rem 0.15rem;
  border: 2px dotted white;
  color: white;
  font-size: 0.8rem;
  font-weight: 700;
  text-align: center;
}
