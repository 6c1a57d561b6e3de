<style>
text { font: 12px Helvetica, Arial, sans-serif; fill: #2b2d42 }
.paper { fill: #f6f1e7 }
.title { font: bold 26px Georgia, serif }
.rule { font: bold 18px Georgia, serif }
.note { fill: #666a7a }
.wall { fill: #fffdf8 }
.carpet { fill: #f0e7d6 }
.room { fill: #c9a97c; stroke: #a8875a }
.pillar { fill: #e3d7bf }
.slab { stroke: #b3a488; stroke-width: 2 }
.floor { font-size: 11px; font-weight: bold; text-anchor: middle; fill: #7a6c50 }
.shaft { fill: #565d72; fill-opacity: .38 }
.cable { stroke: #7d849a }
.trim { fill: #2b2d42 }
.outline { fill: none; stroke: #2b2d42; stroke-width: 2 }
.plate { font-size: 10px; font-weight: bold; text-anchor: middle; fill: #fff }
.car { fill: #fff6cf; stroke: #e0b84c; stroke-width: 2 }
.service { fill: #1f6b52 }
.service-car { fill: #e2f1e6; stroke: #1f6b52; stroke-width: 2 }
.sign { font-size: 9px; font-weight: bold; fill: #1f6b52 }
.party { stroke: #2b2d42; stroke-width: 1.4; stroke-linecap: round }
.dots { stroke: #fff; stroke-width: .8 }
.captions text, .desk text { font-size: 9px; font-weight: bold }
.doors, .dots, .captions { pointer-events: none }
.door { fill: #a9c4f5; fill-opacity: .35; stroke: #3f5873 }
.area { fill: #e88468; fill-opacity: .75 }
.axis { stroke: #8b8fa0 }
.tick { font-size: 10px; text-anchor: middle; fill: #666a7a }
.playhead { stroke: #2b2d42; stroke-width: 1.5 }
.ruled { stroke: #e3d7bf }
.cell { text-anchor: end }
.done { font-weight: bold }
.best { font-weight: bold; fill: #0d7a45 }
.warning { font-weight: bold; fill: #cc081c }
</style>
