.hoop {
  position: relative;
  aspect-ratio: 1;
  transform-style: preserve-3d;
  transition: transform 0.7s cubic-bezier(0.4, 0.1, 0.2, 1);

  /* A high-contrast theme would repaint the cloth, but not the marks that have to show on it. */
  forced-color-adjust: none;
}

.turned { transform: rotateY(-180deg) }

/* A face is the wood, and its ::before is the brass screw that tightens it. */
.face {
  position: absolute;
  inset: 0;
  backface-visibility: hidden;
  padding: 2.4%;
  border-radius: 11%;
  background:
    repeating-linear-gradient(8deg, rgb(70 35 5 / 0.13) 0 1px, transparent 1px 6px),
    linear-gradient(140deg, #cf9d62, #9c6837 45%, #b98249 70%, #84552b);
  box-shadow:
    inset 0 1px 2px rgb(255 235 200 / 0.6),
    inset 0 -2px 4px rgb(40 18 0 / 0.6),
    0 18px 40px rgb(0 0 0 / 0.5);
}

.face::before {
  content: "";
  position: absolute;
  inset: -1.1% 44.5% auto;
  height: 2.6%;
  border-radius: 4px;
  background: linear-gradient(#f7e3a0, #b98a2c 55%, #77530f);
  box-shadow: 0 1px 3px rgb(0 0 0 / 0.6);
}

.cloth {
  height: 100%;
  overflow: hidden;
  border-radius: 9.2%;
  background:
    repeating-linear-gradient(0deg, var(--weave) 0 1px, transparent 1px 4px),
    repeating-linear-gradient(90deg, var(--weave) 0 1px, transparent 1px 4px),
    var(--dye);
  box-shadow: inset 0 2px 10px rgb(0 0 0 / 0.5), 0 0 0 1px rgb(50 25 0 / 0.7);
}

.cloth.chalking { box-shadow: inset 0 0 12px var(--chalk), 0 0 0 4px var(--chalk) }

.cloth > :global(svg) { display: block; width: 100%; height: 100% }

.face-front {
  cursor: pointer;
  --weave: rgb(255 255 255 / 0.03);
  --dye: radial-gradient(circle at 38% 30%, #243270, #141b45 80%);
}

.face-back {
  transform: rotateY(180deg);
  --weave: rgb(120 90 40 / 0.05);
  --dye: radial-gradient(circle at 60% 30%, #f6eedb, #eadec3 85%);
}

@media (prefers-reduced-motion: reduce) {
  .hoop { transition: none }
}
