/* The figures are painted wood, so they keep their colors in the dark. */
path, circle, rect, ellipse {
  stroke: #4a2f1a;
  stroke-width: 1.6;
  stroke-linejoin: round;
  stroke-linecap: round;
}

.white { fill: #fffaf0 }
.red { fill: #d9573f }
.yellow { fill: #f2b84b }
.green { fill: #5b9a6b }
.blue { fill: #4f93b0 }
.walnut { fill: #94633a }
.deep { fill: #37708c }
.fur { fill: #d9c3a8 }
.pink { fill: #f0b3ac }
.carrot { fill: #ea8a3a }
.steel { fill: #8794a0 }
.seed { fill: #e8cf8e }
.ink { fill: #33200f; stroke: none }
