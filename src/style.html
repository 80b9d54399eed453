<style>
text { font-family: Helvetica, Arial, "Liberation Sans", sans-serif; fill: #1f2933 }
.heading, .number { font-family: Menlo, "DejaVu Sans Mono", Consolas, monospace; font-weight: bold }
.heading { font-size: 26px; fill: #fff }
.subheading { font-size: 15px; fill: #c9d6e2 }
.serials { font-size: 13px; font-weight: bold; fill: #fff }
.number { font-size: 13px }
.detail { font-size: 11px; fill: #52606d }
.status { font-size: 11px; font-weight: bold; fill: #52606d }
.label { font-size: 10px; fill: #52606d }
.paper { fill: #fcfaf5; stroke: #d8d2c4 }
.banner, .tag { fill: #23384d }
.trunk { fill: none; stroke: #23384d; stroke-width: 3 }
.divider { stroke: #e6e0d2 }
.box { fill: #fff; stroke: #52606d; stroke-width: 1.25 }
.link { fill: none; stroke: #52606d; stroke-width: 1.5; stroke-linecap: round; stroke-linejoin: round }
.tip { fill: #52606d }
.pick { fill: #dff3e8; stroke: #0b7a53 }
.order { fill: #ffcf5c; stroke: #8a5200 }
.no-route { fill: #fbe6e1; stroke: #b3402a }
.no-route + text { fill: #9c3320 }
.open.stocked .status { fill: #0b7a53 }
.chosen .box { fill: #eaf7f0; stroke: #0b7a53; stroke-width: 2 }
.chosen .link { stroke: #0b7a53; stroke-width: 3.5 }
.chosen .tip, .chosen .label { fill: #0b7a53 }
.chosen.partial .box { fill: #8fd6b4 }
.chosen.ordered .box { fill: #ffcf5c; stroke: #8a5200 }
.chosen.partial text, .chosen.ordered text { fill: #1f2933 }
.chosen.stocked .box { fill: #0b7a53 }
.chosen.stocked text { fill: #fff }
.dead { opacity: 0.55 }
.dead .box { fill: none; stroke-dasharray: 4 3 }
.dead .link { stroke-dasharray: 3 4 }
.dead .end { stroke: #b3200a; stroke-width: 3; stroke-linecap: round }
.dead.lacking .status, .dead .warning { fill: #b3200a }
</style>
