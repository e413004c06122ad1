/* It covers the counts and the totals, by the sizes that the sheet sets. */
.overlay {
  position: absolute;
  right: 0;
  bottom: 0;
  width: calc(100% - var(--label-width));
  height: calc((var(--rows) + 1) * var(--row-height));
  mix-blend-mode: multiply;
  pointer-events: none;
}

[data-band=added] { fill: #ffd83d; opacity: 0.38 }
[data-band=taken] { fill: #6db4ff; opacity: 0.3 }

.links { stroke: var(--leak); stroke-width: 6px; opacity: 0.3 }
.is-loop { stroke: #27a56c }
line { vector-effect: non-scaling-stroke }
