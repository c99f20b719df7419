.gutter { fill: #140c07 }
.plank { stroke: #8a5a2430; stroke-width: 1 }
.apron { fill: #5a2c0818 }
.launch-line { stroke: #5a2c0870; stroke-width: 2; stroke-dasharray: 2 9; stroke-linecap: round }
.red-line { stroke: #a3261b; stroke-width: 5 }
.cushion { fill: none; stroke: #24130a; stroke-width: 5; stroke-linejoin: round }

.zone rect { fill: #c2571a; opacity: 0 }
.zone.middle rect { opacity: 0.1 }
.zone.far rect { opacity: 0.22 }
.zone.brink rect { opacity: 0.42 }
.zone path { stroke: #3b200e; stroke-width: 3 }
.zone text { fill: #3b200e; opacity: 0.55; font: 700 84px var(--font-heading) }
