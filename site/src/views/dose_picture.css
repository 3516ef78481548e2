svg { width: 21rem; max-width: 100%; height: auto; fill: none }
text { fill: currentColor; font-size: 13px }
line { stroke: currentColor; stroke-width: 0.8 }

.outlined { stroke: currentColor; stroke-width: 1.5; stroke-linejoin: round }
.liquid { fill: light-dark(oklch(85% 0.09 var(--hue)), oklch(52% 0.1 var(--hue))) }
.plastic { fill: var(--desk) }
.stopper { fill: currentColor }
.scale { text-anchor: middle }
.caption { font-weight: 650 }
.pace { text-anchor: end; font-size: 15px }

.screen { fill: #10241f }
.reading, .reading-unit { fill: #8cf5c0; font-family: ui-monospace, monospace; text-anchor: end }
.reading { font-size: 32px; font-weight: 700 }

/* The view sets the duration, so that the drops fall at the rate that she worked out. */
.drop { fill: oklch(62% 0.13 var(--hue)); transform-origin: 310px 15px; animation: drip ease-in infinite }

@keyframes drip {
  from { transform: scale(0) }
  75% { transform: none }
  to { transform: translateY(36px) }
}
