<style>
text { font: 16px "Helvetica Neue", Helvetica, Arial, sans-serif; fill: #e8f1f5 }
path { fill: none; stroke-linejoin: round }
.routed { color: #ffd04a }
.direct { color: #ff7eb0 }
.plan1 { color: #5ee6e0 }
.plan2 { color: #a98bff }
.plan3 { color: #b9f05c }
.plan4 { color: #ff9440 }
.port { color: #ff5c4d }
.starboard { color: #4fe08b }
.page { fill: #081723 }
.water { fill: #0e3350 }
.shallows { stroke: #8fe0ff; stroke-width: 18 }
.land { fill: #56694f; fill-rule: evenodd; stroke: #cfc79c; stroke-width: 1 }
.title { font-size: 24px; font-weight: bold }
.clock { font-size: 22px; text-anchor: end }
.label { font-size: 13px; text-anchor: middle; stroke: #081723; stroke-width: 3; stroke-opacity: 0.7; stroke-linejoin: round; paint-order: stroke }
.start, .scale { fill: none; stroke: #e8f1f5; stroke-width: 1.5 }
.finish { stroke: #fff; stroke-width: 3; stroke-dasharray: 6 4 }
.buoy circle { fill: currentColor; stroke: #fff }
.buoy path { stroke: currentColor; stroke-width: 1.5 }
.frontier path { fill: currentColor; fill-rule: evenodd; fill-opacity: 0; stroke: currentColor; stroke-opacity: 0; stroke-width: 1.3 }
.direct.frontier path { stroke-dasharray: 5 4; stroke-width: 1.8 }
.wake, .rim { stroke: currentColor }
.turn { fill: #081723; stroke: currentColor; stroke-width: 2 }
.within { fill: none; stroke: currentColor; stroke-dasharray: 3 3 }
.point { stroke: currentColor; stroke-width: 2 }
.hull { fill: currentColor; stroke: #081723; stroke-width: 1.2 }
.boom { stroke: #fff; stroke-width: 2.5; stroke-linecap: round }
.name, .time { fill: currentColor; font-weight: bold }
.time { font-size: 20px; text-anchor: end }
.lane, .penalty { stroke: #19344a; stroke-width: 8 }
.bar { stroke: currentColor; stroke-width: 8 }
.split { fill: #fff; stroke: #081723; stroke-width: 2 }
.verdict { font-weight: bold; text-anchor: end }
.legend { color: #a9bfcc }
.legend path { stroke: currentColor; stroke-width: 1.5 }
.wind path { stroke: #fff; stroke-opacity: 0.4; stroke-width: 1.5 }
.current path { stroke: #38d6ff; stroke-opacity: 0.6; stroke-width: 1.8 }
.legend text { font-size: 13px; fill: currentColor }
</style>
