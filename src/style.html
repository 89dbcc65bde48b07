<style>
text { font: 15px "Helvetica Neue", Helvetica, Arial, sans-serif; fill: #26323e }
.title { font-size: 30px; font-weight: bold }
.heading, .turn { font-weight: bold }
.note { font-size: 13px; fill: #5b6875 }
.middle { text-anchor: middle }
.end { text-anchor: end }
.monitored { fill: #b9d4ea }
.other { fill: #2f4459 }
.repeat { fill: #d6273b }
.stray { fill: none; stroke: #a15c00; stroke-width: 1.3 }
.axis { fill: none; stroke: #8794a1 }
</style>
