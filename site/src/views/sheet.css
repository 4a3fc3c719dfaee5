/* The font and its plain spacing have to be the ones that letter_widths.stet describes. */
.sheet {
  display: block;
  background: #fff;
  forced-color-adjust: none;
  direction: ltr;
  font-family: Arial, "Liberation Sans", Arimo, Helvetica, sans-serif;
  font-kerning: none;
  font-variant: no-common-ligatures;
  letter-spacing: 0;
  text-rendering: geometricPrecision;
}

text, .tile circle { fill: #000 }

.tile rect { fill: #fff; stroke: #000; stroke-width: 1 }
.tile .ring { fill: none; stroke: #000 }
.tile .clearing { stroke: none }
.tile.shaded rect { fill: #d9d9d9 }
.tile.black rect { fill: #000 }
.gray-blocks .tile.black rect { fill: #666 }

line { stroke: #000; stroke-width: 1 }
line.heavy { stroke-width: 2.5; stroke-linecap: square }
line.dashed { stroke-width: 3; stroke-dasharray: 5 5 }
line.dotted { stroke-width: 1.5; stroke-dasharray: 0 6; stroke-linecap: round }

.patch { fill: #bbb; stroke: #000; stroke-width: 1 }
.patch.this-part { fill: #fff; stroke-width: 3 }

@media screen {
  .clue { pointer-events: bounding-box }
  .clue:focus:not(:focus-visible) { outline: none }
  .clue:is(:hover, :focus-visible) text { fill: #1550b4 }
  .tile.lit rect { fill: #ffd84d }
}
