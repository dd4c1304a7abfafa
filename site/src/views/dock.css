.wall { fill: #10283e }
.warmth { fill: #e8522a; transition: opacity 0.5s }
.seam { stroke: #ffffff0d }
.floor { fill: #263d53 }

.frame { fill: #0a1622 }
.daylight { fill: #f6e2a8 }
.yard { fill: #a39572 }
.shutter { transition: transform 0.5s }
.shutter rect { fill: #48627b }
.shutter path { stroke: #364d63; stroke-width: 2 }
.shutter text { fill: #ffffff59; font-size: 44px; font-weight: 700; text-anchor: middle }
.open .shutter { transform: scaleY(0.05) }
.bumper { stroke: var(--truck); stroke-width: 5; stroke-dasharray: 8 3 }

.body { fill: #3a3630; stroke: #fbfaf5; stroke-width: 5 }
.tires { stroke: #1b1b1d; stroke-width: 14 }
.lamps { stroke: #ef4444; stroke-width: 5 }
.carton { fill: #b99566 }
.tape { fill: #ffffff40 }
.rack .carton { fill: #5d7890 }
.beams { stroke: #8b6a4a; stroke-width: 4 }
.posts { stroke: #3b6288; stroke-width: 5 }

.definitions { position: absolute; width: 0; height: 0 }
.fog circle { opacity: 0.4; animation: rise 3s linear infinite }

@keyframes rise {
  0% { opacity: 0 }
  30% { opacity: 1 }
  100% { opacity: 0; transform: translate(14px, -125px) }
}
