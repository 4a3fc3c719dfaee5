svg { width: 100%; font-family: Arial, sans-serif }
rect { fill: #fff; stroke: #222; stroke-width: 0.7 }
rect.block { fill: #222 }
.ring { fill: none; stroke: #222; stroke-width: 0.7 }
.letter { fill: #555; font-size: 11px; text-anchor: middle }
.numeral { fill: #1550b4; font-size: 7.5px; font-weight: bold; stroke: #fff; stroke-width: 1.5; paint-order: stroke }
