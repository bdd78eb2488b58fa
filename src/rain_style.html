<style>
.wet { fill: #2fb8a0 }
.wet-edge { stroke: #2fb8a0 }
.leader { fill: none }
</style>
