.stalk { fill: none; stroke: #5c8a3c; stroke-width: 1.7; stroke-linecap: round }
.silver .stalk { stroke: #9db5b0 }

.blade { stroke: #27522b; stroke-width: 0.7; stroke-linejoin: round }
.silver .blade { stroke: #47696f }
.frill .blade { stroke: #d5ec8e; stroke-width: 2; paint-order: stroke }
.frill.silver .blade { stroke: #5d7896; stroke-width: 1.3 }

.petals { stroke: rgb(70 30 50 / 0.45); stroke-width: 0.6 }
.eye { fill: #ffe27a; stroke: #a8641a; stroke-width: 0.8 }
.seed { fill: #c99a5b; stroke: #5d3d1c; stroke-width: 1.6; stroke-linecap: round }

/* Only plants in a bed grow, so only there do new leaves unfurl. */
@media (prefers-reduced-motion: no-preference) {
  :global(.plot) .leaf { animation: unfurl 0.7s ease-out }
  :global(.plot) .flower { animation: unfurl 0.9s ease-out }
}

@keyframes unfurl {
  from { scale: 0.3; opacity: 0 }
}
