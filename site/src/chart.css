.chart { margin: auto 0 0 }
svg { display: block; width: 100%; max-height: 14vh; min-height: 80px }
figcaption { color: var(--muted-foreground); font-size: 0.8rem; text-align: center }
text { fill: var(--muted-foreground); font-size: 12px }

@media (forced-colors: active) {
  text { fill: CanvasText }
}

.paper { fill: var(--ink) }
.band { fill: var(--fair); opacity: 0.25 }

polyline { fill: none; stroke-width: 2.5; stroke-linecap: round; stroke-linejoin: round }
.curve-bread { stroke: var(--bread) }
.curve-cheese { stroke: var(--cheese) }
.curve-pickle { stroke: var(--pickle) }
