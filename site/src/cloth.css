.materials { position: absolute; width: 0; height: 0 }

.holes {
  stroke: var(--hole);
  stroke-width: 0.13;
  stroke-linecap: round;
  stroke-dasharray: 0 1;
}

.gold rect:first-child { stroke: #6b4608; stroke-width: 0.02 }

.needle { fill: #e8edf2; fill-rule: evenodd; stroke: #49525e; stroke-width: 0.02 }
