.sky { fill: light-dark(#d9ebf0, #1a2740) }
.sun { fill: light-dark(#fbe7a6, #e6e6d8) }
.far-hills { fill: light-dark(#b9cbd3, #27364d) }
.hills { fill: light-dark(#aebba0, #2c3d41) }
.plain { fill: light-dark(#e9d9ab, #3b3d31) }
.trunk { fill: none; stroke: light-dark(#8d7a66, #9b9385); stroke-width: 2.6; stroke-linecap: round }
.leaves { fill: light-dark(#718f66, #4f6f55); fill-opacity: 0.92 }
.reservoir { fill: var(--release) }
.concrete { fill: light-dark(#cfcac0, #858683); stroke: light-dark(#8f8a80, #555755) }

.margin { fill: light-dark(#d9c690, #474633); transition: fill 1s }
.watered .margin { fill: light-dark(#b9cb88, #42593a) }
.claypan { fill: light-dark(#d2b186, #64523f) }
.cracks { fill: none; stroke: light-dark(#b08e63, #463929) }
.pool { fill: light-dark(#3fae8c, #2f9c76) }
.reeds { fill: none; stroke: #a58a4e; stroke-width: 1.5; stroke-linecap: round; transition: stroke 1s }
.watered .reeds { stroke: light-dark(#3f7339, #7fb56a) }

.brolga { opacity: 0; transition: opacity 0.6s }
.brolga.here { opacity: 1 }
.brolga .legs { fill: none; stroke: #39424a; stroke-width: 1.1 }
.brolga .body { fill: #eef1f3; stroke: #76828c; stroke-width: 0.6 }
.brolga circle { fill: #d5402f }
