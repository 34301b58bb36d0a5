figure { position: relative; margin: 0; overflow: hidden; border-radius: 10px }
.scene { display: block; width: 100% }
figcaption { margin: 0; padding: 0.3rem 1rem; color: var(--muted-foreground); font-size: 0.75rem }

@media (min-width: 76rem) {
  figcaption { position: absolute; top: 0.6rem; left: 0.6rem; padding: 0.15rem 0.6rem; border-radius: 1rem; background: var(--sheet) }
}

.bank { fill: light-dark(#d3a877, #5a4634) }
.bank-top { fill: none; stroke: light-dark(#9a6b3e, #a47c50); stroke-width: 3; stroke-linejoin: round }
.high-water { fill: light-dark(#fff, #9fdcf7); fill-opacity: 0.2 }
.flow-existing { fill: var(--existing) }
.pulse { fill: light-dark(#27a9e6, #2088b8); fill-opacity: 0.82 }
.sill { fill: light-dark(#cfcac0, #858683); stroke: light-dark(#8f8a80, #555755) }

.creek { fill: none; stroke: light-dark(#b08e63, #463929); stroke-width: 18 }
.ripples { display: none; fill: none; stroke: #fffb; stroke-width: 2.5; stroke-dasharray: 6 10; stroke-linecap: round }
.flowing .creek { stroke: light-dark(#3fae8c, #2f9c76) }
.flowing .ripples { display: inline }

.threshold { stroke: light-dark(#0b5236, #7fe6b8); stroke-width: 2; stroke-dasharray: 7 4 }
.breach { stroke: var(--over); stroke-width: 5; stroke-linecap: round }
.peaks { fill: none; stroke: var(--foreground); stroke-width: 1.3; stroke-dasharray: 2 4 }
.peak { fill: var(--foreground) }

text { fill: var(--foreground); font-size: 14px; font-weight: 600 }
text { stroke: var(--sheet); stroke-width: 3; stroke-opacity: 0.7; stroke-linejoin: round; paint-order: stroke }
.threshold-label { text-anchor: end }

.places { display: flex; margin: 0; background: #5d4330; color: #fdf3e3; font-size: 0.8rem; line-height: 1.3; text-align: center }
.places div { display: grid; align-content: space-between; min-width: 0; padding: 0.4rem 0.2rem }
.places div + div { border-left: 1px solid #fff3 }
.places b, .places span { overflow: hidden; text-overflow: ellipsis; overflow-wrap: normal }
.places.crowded { font-size: 0.6rem }
.place { flex: 1 }
.place.broken { background: #b32d1f }

/* These line up with dam_x and inlet_x in profile.stet. */
.dam { width: 9% }
.beyond { width: 19% }

@media (max-width: 40rem) {
  figure { margin-inline: -1rem; border-radius: 0 }
  text { font-size: 23px }
  .places { font-size: 0.62rem }
}
