/* China is white in the dark too, so a plate has its own colors. */
.plate {
  container-type: inline-size;
  display: grid;
  place-items: center;
  width: var(--plate-size, 11rem);
  max-width: 100%;
  aspect-ratio: 1;
  border-radius: 50%;
  background: radial-gradient(circle at 35% 30%, #fff, #f3efe7);
  box-shadow: 0 1px 2px #3b241433, 0 10px 22px -8px #3b241459;
  color: #2b211b;
}

svg, .middle { grid-area: 1 / 1 }
svg { width: 100%; height: 100%; rotate: -90deg }

.band { fill: none; stroke: #2f5577; stroke-width: 1.1 }
.band.thin { stroke-width: 0.35 }
.well { fill: #fffefb; stroke: #e6dfd2; stroke-width: 0.8 }
.helping { fill: none; stroke-width: 12 }

.middle {
  z-index: 1;
  display: grid;
  max-width: 70%;
  font: 700 11.5cqw / 1.15 var(--font-heading);
  text-align: center;
  overflow-wrap: anywhere;
}

.middle :global(small) { font: 400 max(5cqw, 0.65rem) var(--font-sans); color: #6b5d52 }

@media (prefers-reduced-motion: no-preference) {
  .helping { transition: stroke-dasharray 0.4s }
}
