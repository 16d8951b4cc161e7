<style>
text { font: 12px Arial, Helvetica, sans-serif; fill: #1c2733 }
.title { font-size: 22px; font-weight: bold }
.note { fill: #566372 }
.roll { fill: #b3170a }
.middle { text-anchor: middle }
.end { text-anchor: end }
.band { fill-rule: evenodd; stroke: #fff; stroke-opacity: 0.6; stroke-width: 0.8 }
.pipe { stroke: #1c2733; stroke-width: 1.2 }
.plant { fill: #1c2733; stroke: #fff; stroke-width: 1.5 }
.supplied, .supplied-key { fill: #fff; stroke: #1c2733; stroke-width: 1.5 }
.underheated, .underheated-key { fill: #d92b1c; stroke: #fff; stroke-width: 1.5; stroke-linejoin: round }
.label { font-weight: bold; text-anchor: middle; paint-order: stroke; stroke: #fff; stroke-opacity: 0.85; stroke-width: 3; stroke-linejoin: round }
.label tspan { font-size: 11px; font-weight: normal }
.label.short, .label.short tspan { fill: #b3170a; font-weight: bold }
.scale { fill: none; stroke: #1c2733 }
.grid { stroke: #ccd4dd }
.limit { stroke: #8793a1; stroke-dasharray: 4 3 }
.now { fill: #ffcf4a }
.need { fill: none; stroke: #e0621b; stroke-width: 1.5 }
.setting { fill: none; stroke: #1c2733; stroke-width: 1.8 }
</style>
