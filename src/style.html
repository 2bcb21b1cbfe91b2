<style>
text { font-family: Helvetica, Arial, "Liberation Sans", sans-serif; fill: #2b2a27 }
.paper { fill: #e9e2d0 }
.title { font-family: Georgia, "Liberation Serif", serif; font-size: 28px }
.note { font-size: 12px }
.heading { font-size: 14px; font-weight: bold }
.panel { fill: #fbf8ef; stroke: #c9bfa5 }
.box { fill: #fff; stroke: #4a463d; stroke-width: 1.5 }
.zone > text { text-anchor: middle }
.start > .box { fill: #fff0b8; stroke-width: 3 }
.no-way-in > .box { fill: #eeece6; stroke-dasharray: 5 4 }
.no-way-back > .box { fill: #fde9e5; stroke: #b3261e }
.shade { fill: #f4cdc5 }
.stair { color: #1f6f6b }
.portal { color: #7a3db8 }
.chip { fill: currentColor; stroke: currentColor }
.mark text { fill: #fff; font-weight: bold; text-anchor: middle }
.arrival .chip { fill: #fff }
.arrival text { fill: currentColor }
.mark:target .chip { stroke: #ffb000; stroke-width: 4 }
polyline { fill: none; stroke-linejoin: round }
polyline.shade { fill: none; stroke: #f4cdc5; stroke-width: 26 }
.casing { stroke: #fbf8ef; stroke-width: 10 }
.stranded .casing { stroke: #f4cdc5 }
.way { stroke: #6d6657; stroke-width: 3 }
.one-way .way { stroke: #c26a00 }
.arrowhead { stroke-width: 3; marker-end: url(#arrow) }
#arrow { fill: #c26a00 }
</style>
