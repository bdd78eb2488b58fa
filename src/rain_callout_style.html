<style>
.wet { fill: #2fb8a0 }
.wet-edge { stroke: #2fb8a0 }
.dry { fill: #d9b77e }
.dry-edge { stroke: #d9b77e }
.drought { fill-opacity: .3; shape-rendering: crispEdges }
.leader { fill: none }
</style>
