.paint-0 { --paint: #0f9aa8; }
.paint-1 { --paint: #f0a020; }
.paint-2 { --paint: #3c78dc; }
.paint-3 { --paint: #9a68d8; }
.paint-4 { --paint: #6aa83a; }
.cabin.too-close { --paint: var(--bad); }

.body { fill: var(--paint); }
.floor, .doorway { fill: color-mix(in oklab, var(--paint) 20%, var(--card)); }
.too-close .turned { opacity: 0.8; }
.too-close .floor { fill: color-mix(in oklab, var(--paint) 45%, var(--card)); }
.boarding .doorway { fill: var(--good); }
.leaves { fill: none; stroke: var(--foreground); stroke-width: 11; }
.rider, .walker { fill: color-mix(in oklab, var(--paint) 55%, var(--foreground)); }

text {
  fill: var(--foreground);
  font-size: 54px;
  font-weight: 700;
  text-anchor: middle;
  dominant-baseline: central;
}
