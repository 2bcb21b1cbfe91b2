<style>
.mark.on-route { color: #0b5cff }
.mark.to-blame { color: #d1007e }
.on-route .chip, .to-blame .chip { stroke-width: 2 }
.on-route .way { stroke: #0b5cff; stroke-width: 5 }
.to-blame .way { stroke: #d1007e; stroke-width: 5; stroke-dasharray: 7 3 }
</style>
