.cabin.too-close { --paint: var(--bad); }

.body { fill: var(--paint); }
.floor, .doorway { fill: color-mix(in oklab, var(--paint) 20%, var(--card)); }
.too-close .turned { opacity: 0.8; }
.too-close .floor { fill: color-mix(in oklab, var(--paint) 45%, var(--card)); }
.boarding .doorway { fill: var(--good); }
.leaves { fill: none; stroke: var(--foreground); stroke-width: 11; }
.seats { fill: none; stroke: var(--paint); stroke-linecap: round; opacity: 0.3; }
.rider, .walker { fill: color-mix(in oklab, var(--paint) 55%, var(--foreground)); }

text {
  fill: var(--foreground);
  font-size: 54px;
  font-weight: 700;
  text-anchor: middle;
  dominant-baseline: central;
}
