.layer { fill: none; stroke-linejoin: round }
.ballast { stroke: #dccfae; stroke-width: 16 }
.sleepers { stroke: #9a7550; stroke-width: 13; stroke-dasharray: 2.6 4.4 }
.steel { stroke: #4a4644; stroke-width: 8.4 }
.gauge { stroke: #dccfae; stroke-width: 5.2 }
.inner_sleepers { stroke: #9a7550; stroke-width: 5.2; stroke-dasharray: 2.6 4.4 }

.shadow { stroke: #1c3b4a38; stroke-width: 24; transform: translate(2px, 5px) }
.piers { stroke: #7c3a2b; stroke-width: 29; stroke-dasharray: 5 17 }
.parapet { stroke: #a8523b; stroke-width: 23 }
.deck { stroke: #efe3c6; stroke-width: 17 }
