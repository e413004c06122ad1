/* It covers the counts and the totals, by the sizes that the sheet sets. */
.overlay {
  position: absolute;
  right: 0;
  bottom: 0;
  width: calc(100% - var(--label-width));
  height: calc((var(--rows) + 1) * var(--row-height));
  mix-blend-mode: multiply;
  pointer-events: none;
}

[data-band=added] { fill: #ffd83d; opacity: 0.38 }
[data-band=taken] { fill: #6db4ff; opacity: 0.3 }

.links { stroke: var(--leak); stroke-width: 6px; opacity: 0.3 }
.is-loop { stroke: #27a56c }
line { vector-effect: non-scaling-stroke }

/* A tint can't be seen in a contrast theme, so the lines are framed instead. */
@media (forced-colors: active) {
  .overlay { overflow: visible; mix-blend-mode: normal }
  [data-band] {
    fill: none;
    stroke: Highlight;
    stroke-width: 3px;
    opacity: 1;
    vector-effect: non-scaling-stroke;
  }
  [data-band=taken] { stroke-dasharray: 8 6 }
  .links { stroke: Highlight; opacity: 1 }
}
