<style>
.mark.on-route { color: #0b5cff }
.mark.to-blame { color: #d1007e }
.on-route .chip, .to-blame .chip { stroke-width: 2 }
.on-route .way { stroke: #0b5cff; stroke-width: 5 }
.to-blame .way { stroke: #d1007e; stroke-width: 5; stroke-dasharray: 7 3 }
#arrow { overflow: visible; stroke: #fbf8ef; stroke-width: 1.5; stroke-linejoin: round; paint-order: stroke }
.step, .from, .to { color: #0b5cff }
.avoid { color: #1a1a1a }
.ring { fill: none; stroke: currentColor; stroke-width: 3 }
.tag rect { fill: currentColor; stroke: #fff }
.tag text { fill: #fff; font-weight: bold; text-anchor: middle }
</style>
