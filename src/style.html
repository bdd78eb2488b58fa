<style>
text { font-family: Arial, "Liberation Sans", Helvetica, sans-serif; fill: #f4f7fb }
.sky { fill: #0b1526 }
.title { font-weight: bold }
.subtitle { font-size: 26px; fill: #b4c2d8 }
.key { font-size: 21px; fill: #b4c2d8 }
.tick { font-size: 24px; fill: #b4c2d8; text-anchor: end }
.month { font-size: 26px; font-weight: bold; text-anchor: middle }
.grid { stroke: #fff; stroke-opacity: .09 }
.record-range { fill: #1d2f4d }
.normal-range { fill: #41597f }
.bar { fill: #f1ede2 }
.warm { fill: #ff7a45 }
.cold { fill: #4cc3ff }
.ground { fill: #41597f }
.rain { fill: #2fb8a0; shape-rendering: crispEdges }
.rain-missing { fill: #2fb8a0; fill-opacity: .25; shape-rendering: crispEdges }
.rain-normal { stroke: #f4f7fb; stroke-width: 2; stroke-dasharray: 6 6 }
.rain-total { font-size: 22px; font-weight: bold; fill: #6fe3cd; text-anchor: middle }
.rain-key { font-size: 19px; fill: #b4c2d8; text-anchor: middle }
</style>
