.furniture { stroke: #4a3a2c; stroke-width: 1; }
.wood { fill: #966238; }
.brass { fill: #d8b158; }
.iron { fill: #3a3634; }
.stone { fill: #ebe5d8; }
.linen { fill: #fffaf0; }
.velvet { fill: #a8474a; stroke: #d8b158; }
.water { fill: #7fb3c4; }
.leaves { fill: #4f7d47; }
.mirror { fill: #c4e2ec; stroke: #c39a3c; stroke-width: 2; }
.teeth { fill: none; stroke: #c39a3c; stroke-width: 7; stroke-dasharray: 1; }
.books { stroke: #37605c; stroke-width: 8; stroke-dasharray: 4 1 3 1 6 2; }
.pole { stroke-width: 2; }
.fruit { stroke: #f0962e; stroke-width: 5; stroke-linecap: round; }
.hedge { fill: none; stroke: #456e40; stroke-width: 9; stroke-linecap: round; stroke-linejoin: round; }
