/* It's square where a seal is round, so that it differs by more than its color. */
.narrow-flag {
  display: inline-grid;
  flex: none;
  grid-template: 100% / 100%;
  place-items: center;
  width: 1.2rem;
  height: 1.2rem;
  border-radius: 2px;
  background: #ffd83d;
  color: var(--bar);
  vertical-align: text-bottom;
}

.narrow-flag :global(svg) { width: 90%; height: 90%; stroke-width: 3 }

@media (forced-colors: active) {
  .narrow-flag { border: 1px solid; background: Canvas; color: CanvasText }
}
