@import "stet/look";

@palette { color: #e2552f }

.game {
  display: grid;
  height: 100dvh;
}

.board {
  position: relative;
  min-height: 0;
  overflow: hidden;
}

.board canvas {
  position: absolute;
  inset: 0;
  width: 100%;
  height: 100%;
}
