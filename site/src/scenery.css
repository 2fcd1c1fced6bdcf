.wall { stroke: #5b4333; stroke-width: 13; stroke-linecap: round; }
