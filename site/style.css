@import "stet/look";

@palette { color: #ff4fa7 }

body {
  background: #0b0820;
}

main,
#stage {
  position: fixed;
  inset: 0;
  width: 100%;
  height: 100%;
}
