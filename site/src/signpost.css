.flag { fill: var(--yarn); }
.flag text { fill: #fff; font-size: 16px; font-weight: 700; text-anchor: middle; }
