.casing { fill: #1d3d5a; stroke: var(--stage); stroke-width: 2; transition: fill 0.6s }
.fin { stroke: #3f6f96; stroke-width: 1.4; transition: stroke 0.6s }
.heated .casing { fill: #8a3510; filter: drop-shadow(0 0 12px var(--gas)) }
.heated .fin { stroke: var(--gas) }
.frost { fill: #eaf8ff }

.shroud { fill: #0a1622d9; stroke: #6c8eab; stroke-width: 2 }
.hub { fill: var(--stage) }
.blades { fill: #55697c; animation: spin 0.9s linear infinite paused }
.blowing .blades { fill: #a9c9e2; animation-play-state: running }

.pipe { stroke: #35495e; stroke-width: 9 }
.gas, .glow { stroke: var(--gas); stroke-width: 4; opacity: 0; transition: opacity 0.4s }
.gas { stroke-dasharray: 6 6 }
.heated .gas { opacity: 1; stroke-width: 6; animation: flow 0.6s linear infinite }
.lending .gas { opacity: 0.8; stroke-width: 2.5; animation: flow 1.4s linear infinite reverse }
.flowing .glow { opacity: 1 }

.hand-valve { fill: var(--stage); stroke: var(--night); stroke-width: 1.5 }
.cover { fill: #08111c99 }
.tape { stroke: var(--stage); stroke-width: 10 }
.stripes { stroke: var(--night); stroke-dasharray: 0 9 9 0 }

.breeze path {
  fill: none;
  stroke: var(--ice);
  stroke-width: 1.5;
  stroke-linecap: round;
  stroke-dasharray: 9 15;
  animation: flow 0.8s linear infinite;
}

.drips ellipse { fill: #9fe3ff; animation: drip 0.8s ease-in infinite }

@keyframes spin { to { transform: rotate(360deg) } }
@keyframes flow { to { stroke-dashoffset: -24 } }
@keyframes drip { to { transform: translateY(34px); opacity: 0 } }
