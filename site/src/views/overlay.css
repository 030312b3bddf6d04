.overlay {
  position: absolute;
  width: 100%;
  height: 100%;
  fill: none;
  stroke-linecap: round;
  pointer-events: none;
}

.grid-lines {
  stroke: rgb(10 20 40 / 0.25);
  stroke-width: 0.03;
}

.strips {
  stroke: rgb(80 40 160 / 0.6);
  stroke-width: 0.07;
  stroke-linecap: butt;
}

.locks {
  fill: white;
  stroke: #1b1e27;
  stroke-width: 0.09;
  stroke-linejoin: round;
  paint-order: stroke;
}

.forbidden-contacts {
  stroke: #ff7b1c;
  stroke-width: 0.16;
}

.shade {
  fill: rgb(8 10 20 / 0.45);
}

.spotlight,
.cursor {
  stroke: white;
  stroke-width: 0.07;
}
