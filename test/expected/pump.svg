<svg xmlns="http://www.w3.org/2000/svg" width="720" height="475" viewBox="0 0 720 475">
<title>Replacement trail of PUMP</title>
<style>
text { font-family: Helvetica, Arial, "Liberation Sans", sans-serif; fill: #1f2933 }
.heading, .number { font-family: Menlo, "DejaVu Sans Mono", Consolas, monospace; font-weight: bold }
.heading { font-size: 26px; fill: #fff }
.subheading { font-size: 15px; fill: #c9d6e2 }
.serials { font-size: 13px; font-weight: bold; fill: #fff }
.number { font-size: 13px }
.detail { font-size: 11px; fill: #52606d }
.status { font-size: 11px; font-weight: bold; fill: #52606d }
.label { font-size: 10px; fill: #52606d }
.paper { fill: #fcfaf5; stroke: #d8d2c4 }
.banner, .tag { fill: #23384d }
.trunk { fill: none; stroke: #23384d; stroke-width: 3 }
.divider { stroke: #e6e0d2 }
.box { fill: #fff; stroke: #52606d; stroke-width: 1.25 }
.link { fill: none; stroke: #52606d; stroke-width: 1.5; stroke-linecap: round; stroke-linejoin: round }
.tip { fill: #52606d }
.pick { fill: #dff3e8; stroke: #0b7a53 }
.order { fill: #ffcf5c; stroke: #8a5200 }
.no-route { fill: #fbe6e1; stroke: #b3402a }
.no-route + text { fill: #9c3320 }
.open.stocked .status { fill: #0b7a53 }
.chosen .box { fill: #eaf7f0; stroke: #0b7a53; stroke-width: 2 }
.chosen .link { stroke: #0b7a53; stroke-width: 3.5 }
.chosen .tip, .chosen .label { fill: #0b7a53 }
.chosen.partial .box { fill: #8fd6b4 }
.chosen.ordered .box { fill: #ffcf5c; stroke: #8a5200 }
.chosen.partial text, .chosen.ordered text { fill: #1f2933 }
.chosen.stocked .box { fill: #0b7a53 }
.chosen.stocked text { fill: #fff }
.dead { opacity: 0.55 }
.dead .box { fill: none; stroke-dasharray: 4 3 }
.dead .link { stroke-dasharray: 3 4 }
.dead .end { stroke: #b3200a; stroke-width: 3; stroke-linecap: round }
.dead.lacking .status, .dead .warning { fill: #b3200a }
</style>
<rect class="paper" x="0" y="0" width="720" height="475" rx="0"/>
<rect class="banner" x="0" y="0" width="720" height="87" rx="0"/><text class='heading' x='28' y='42'>PUMP</text><text class='subheading' x='28' y='65'>Pump &lt;old&gt; &amp; hose</text><path class='trunk' d='M34 87V106q0 14 14 14H64'/><rect class="tag" x="64" y="107" width="90" height="26" rx="13"/><text class='serials' x='74' y='124'>All serials</text><rect class="pick" x="64" y="141" width="124" height="26" rx="4"/><text class='number' x='74' y='158'>Pick 2 × CLIP</text><rect class="pick" x="194" y="141" width="108" height="26" rx="4"/><text class='number' x='204' y='158'>Pick 1 × P3</text><g class='dead'><path class='link' d='M205 200V322q0 10 10 10'/><text class='label' x='213' y='325'>or replaced by</text><path class='link' d='M215 332H303'/><path class='tip' d='M311 332l-10 -5v10z'/></g>
<g class='chosen'><path class='link' d='M191 200H215'/><circle class='tip' cx='205' cy='200' r='5'/><text class='label' x='213' y='193'>replaced by</text><path class='link' d='M215 200H303'/><path class='tip' d='M311 200l-10 -5v10z'/><path class='link' d='M301 181H289V291h12'/><path class='link' d='M289 260H303'/><path class='tip' d='M311 260l-10 -5v10z'/><text class='label' x='213' y='215'>all of these</text></g>
<g class='chosen'><rect class="box" x="64" y="181" width="127" height="65" rx="6"/><text class='number' x='74' y='203'>PUMP</text><text class='detail' x='74' y='219'>Pump &lt;old&gt; &amp; hose</text><text class='status' x='74' y='234'>need 1</text></g>
<g class='chosen stocked'><rect class="box" x="311" y="181" width="137" height="50" rx="6"/><text class='number' x='321' y='203'>P3</text><text class='status' x='321' y='219'>need 1, 1 in stock</text></g>
<g class='chosen stocked'><rect class="box" x="311" y="241" width="137" height="50" rx="6"/><text class='number' x='321' y='263'>2 × CLIP</text><text class='status' x='321' y='279'>need 2, 5 in stock</text></g>
<g class='dead lacking'><rect class="box" x="311" y="313" width="137" height="50" rx="6"/><text class='number' x='321' y='335'>P2</text><text class='status' x='321' y='351'>need 1, none in stock</text><path class='end' d='M455 325v14'/></g>
<path class='divider' d='M64 383H692'/>
<g transform='translate(64 405)'><g class='chosen'><path class='link' d='M0 0H22'/><path class='tip' d='M30 0l-10 -5v10z'/></g><text class='detail' x='36' y='4'>route to stock</text></g>
<g transform='translate(193 405)'><g class='open'><path class='link' d='M0 0H22'/><path class='tip' d='M30 0l-10 -5v10z'/></g><text class='detail' x='36' y='4'>also possible</text></g>
<g transform='translate(318 405)'><g class='dead'><path class='link' d='M0 0H22'/><path class='tip' d='M30 0l-10 -5v10z'/></g><text class='detail' x='36' y='4'>dead end</text></g>
<g transform='translate(420 405)'><g class='dead'><path class='end' d='M26 -7v14'/></g><text class='detail' x='36' y='4'>stops here: too few, doesn&#39;t fit or loops back</text></g>
<g transform='translate(64 429)'><g class='chosen stocked'><rect class="box" x="2" y="-7" width="27" height="14" rx="4"/></g><text class='detail' x='36' y='4'>picked from the shelf</text></g>
<g transform='translate(234 429)'><g class='chosen partial'><rect class="box" x="2" y="-7" width="27" height="14" rx="4"/></g><text class='detail' x='36' y='4'>partly picked</text></g>
<g transform='translate(359 429)'><g class='chosen'><rect class="box" x="2" y="-7" width="27" height="14" rx="4"/></g><text class='detail' x='36' y='4'>passed through</text></g>
<g transform='translate(64 453)'><g class='open'><path class='link' d='M28 -8H16V8h12'/></g><text class='detail' x='36' y='4'>needed together</text></g>
<g transform='translate(205 453)'><text class='number' x='20' y='4'>=</text><text class='detail' x='36' y='4'>equivalent</text></g>
</svg>
