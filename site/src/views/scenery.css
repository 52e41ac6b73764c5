.street { stroke: light-dark(#d3dfe0, #142229); stroke-width: 170; }
.markings { stroke: light-dark(#eef5f4, #22333b); stroke-width: 7; stroke-dasharray: 50 50; }
.roof { fill: light-dark(#e6dcd3, #212428); }
.shade { fill: light-dark(#dccfc5, #1a1d21); }
.tree { fill: light-dark(#c4dcc6, #13291f); }
