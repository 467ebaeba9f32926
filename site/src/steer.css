.steer { display: block; width: 100%; height: auto }
.hide, .head { fill: var(--hide) }
.far { fill: var(--hide-edge) }
.outline { fill: none }
.outline, .head { stroke: var(--hide-edge); stroke-width: 2.5; stroke-linejoin: round }
circle { fill: var(--muted-foreground) }
rect { fill: var(--meat-ground); stroke: var(--card); stroke-width: 3; transition: fill .15s }
rect.kept { fill: var(--meat-kept) }
rect.lit { fill: var(--meat-lit) }
text { fill: var(--muted-foreground); font-size: 17px; text-anchor: middle }
