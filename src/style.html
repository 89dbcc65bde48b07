<style>
text { font: 15px "Helvetica Neue", Helvetica, Arial, sans-serif; fill: #26323e }
.title { font-size: 30px; font-weight: bold }
.heading, .turn { font-weight: bold }
.caution { font-weight: bold; fill: #8a4b00 }
.note { font-size: 13px; fill: #5b6875 }
.middle { text-anchor: middle }
.end { text-anchor: end }
.monitored { fill: #b9d4ea }
.other { fill: #2f4459 }
.repeat { fill: #d6273b }
.stray { fill: none; stroke: #a15c00; stroke-width: 1.3 }
.axis { fill: none; stroke: #8794a1 }
.grid { stroke: #e6eaee }
.loser { stroke: #aab5c0; stroke-width: 0.8 }
.winner { stroke: #2f4459; stroke-width: 1.2 }
.bar { stroke: #0b7a75; stroke-width: 1.5; stroke-dasharray: 6 4 }
.bar-label { font-size: 13px; fill: #0b7a75; stroke: white; stroke-width: 4; paint-order: stroke }
</style>
