<style>
text { font-family: Arial, "Liberation Sans", Helvetica, sans-serif; fill: #f4f7fb }
.sky { fill: #0b1526 }
.title { font-weight: bold }
.subtitle { font-size: 26px; fill: #b4c2d8 }
.key { font-size: 21px; fill: #b4c2d8 }
.tick { font-size: 24px; fill: #b4c2d8; text-anchor: end }
.month { font-size: 26px; font-weight: bold; text-anchor: middle }
.grid { stroke: #fff; stroke-opacity: .09 }
.record-range { fill: #1d2f4d }
.normal-range { fill: #41597f }
.bar { fill: #f1ede2 }
.warm { fill: #ff7a45 }
.cold { fill: #4cc3ff }
.ground { fill: #41597f }
.rain { fill: #2fb8a0; shape-rendering: crispEdges }
.rain-missing { fill: #2fb8a0; fill-opacity: .25; shape-rendering: crispEdges }
.rain-normal { stroke: #f4f7fb; stroke-width: 2; stroke-dasharray: 6 6 }
.rain-total { font-size: 22px; font-weight: bold; fill: #6fe3cd; text-anchor: middle }
.rain-key { font-size: 19px; fill: #b4c2d8; text-anchor: middle }
.warm-edge { stroke: #ff7a45 }
.cold-edge { stroke: #4cc3ff }
.streak { fill-opacity: .2; shape-rendering: crispEdges }
.leader { stroke: #dbe4f2; stroke-width: 2.5; stroke-dasharray: 0 6; stroke-linecap: round }
.halo { fill: none; stroke: #0b1526; stroke-width: 7 }
.anchor { fill: none; stroke-width: 3 }
.card { fill: #101d33; stroke-width: 2 }
.headline { font-size: 26px; font-weight: bold }
.detail { font-size: 20px }
.context { font-size: 20px; fill: #b4c2d8 }
</style>
