@import "stet/look";

@palette { color: #ff4fa7 }

:root {
  --pink: #ff4fa7;
  --green: #3dffb0;
  --gold: #ffd98a;
  --cream: #fff4e2;
  --ink: #1a1230;
  --lilac: #c9bce6;
  --glass: #120c28e6;
  --edge: 1px solid #ffffff26;
  --font-heading: Georgia, "Liberation Serif", serif;
}

body {
  background: #0b0820;
}

main,
#stage {
  position: fixed;
  inset: 0;
  width: 100%;
  height: 100%;
  color: var(--cream);
  user-select: none;
}

#stage {
  cursor: crosshair;
  touch-action: none;
}

small {
  color: var(--lilac);
}

.for-touch {
  display: none;
}

@media (pointer: coarse) {
  .for-touch { display: block; }
  .for-mouse { display: none; }
}

/* Cards */

dialog {
  border: var(--edge);
  background: var(--glass);
  color: var(--cream);
}

dialog h2 {
  font: italic 700 2rem/1.1 var(--font-heading);
  outline: none;
}

dialog button {
  min-height: 2.9rem;
  padding-inline: 1.3rem;
  border-radius: 2rem;
  background: #ffffff1f;
  font-size: 1rem;
  font-weight: 700;
}

dialog .stack button {
  width: 100%;
}

dialog button.primary {
  background: var(--pink);
  color: var(--ink);
}

/* The focus ring stands outside its button. */
dialog.paused .row {
  gap: 0.75rem;
  margin-top: 1rem;
}

/* A banner keeps to the top and the bottom of the window, and leaves the reception in view. */
dialog.banner {
  display: flex;
  flex-direction: column;
  align-items: center;
  justify-content: space-between;
  width: 100%;
  max-width: none;
  height: 100%;
  max-height: none;
  margin: 0;
  padding: 1.5vh 0.75rem 0.75rem;
  border: 0;
  border-radius: 0;
  background: linear-gradient(#0b0820f0, #0b0820b0 10%, transparent 22%);
}

dialog.banner::backdrop {
  background: none;
  backdrop-filter: none;
}

.banner h1 {
  color: #ffe3f2;
  font: italic 700 clamp(2.2rem, min(9vh, 11vw), 6rem)/1 var(--font-heading);
  text-align: center;
  text-shadow: 0 0 0.1em var(--pink), 0 0 0.4em var(--pink), 0 0 0.9em var(--pink);
}

.banner h1 span {
  display: inline-block;
  color: #dcfff0;
  text-shadow: 0 0 0.1em #12c984, 0 0 0.4em #12c984, 0 0 0.9em #12c984;
}

.panel {
  display: flex;
  flex-wrap: wrap;
  align-items: start;
  gap: 0.5rem 1.5rem;
  width: min(100%, 66rem);
  padding: 0.8rem 1.3rem;
  border: var(--edge);
  border-radius: 1rem;
  background: var(--glass);
}

.panel p {
  flex: 1 1 9rem;
  margin: 0;
  line-height: 1.3;
}

.panel p:nth-child(3) {
  flex-grow: 0;
}

.panel b {
  display: block;
  color: var(--gold);
  font: italic 700 1.25rem/1.2 var(--font-heading);
}

.panel button {
  align-self: center;
}

.panel footer {
  display: flex;
  flex-wrap: wrap;
  flex-basis: 100%;
  justify-content: space-between;
  margin: 0;
}

#rosettes { display: flex; flex: 1 1 60%; flex-wrap: wrap; align-items: center; gap: 0.3rem 1rem; }
#rosettes ul { display: flex; flex: 0 1 22rem; gap: 0.2rem; margin: 0; padding: 0; }

#rosettes li {
  display: grid;
  flex: 1;
  justify-items: center;
  margin: 0;
  padding: 0.1rem;
  border: 1px dashed #ffffff50;
  border-radius: 0.5rem;
  color: var(--lilac);
  font-size: 0.75rem;
  line-height: 1.25;
}

#rosettes li.won { border-color: transparent; color: var(--ink); font-weight: 700; }
#rosettes li small { color: inherit; font-size: inherit; font-weight: 400; }
#rosettes li span { display: flex; align-items: center; }

@media (max-width: 600px), (max-height: 500px) {
  .panel { row-gap: 0.6rem; padding: 0.7rem; }
}

@media (max-width: 600px) {
  .panel p,
  .panel button { flex-basis: 100%; }
  .panel b { display: inline; margin-right: 0.4em; font-size: 1.1rem; }
}

/* The photograph */

dialog.photograph {
  display: flex;
  flex-direction: row;
  align-items: safe center;
  gap: 2rem;
  width: min(68rem, 96vw);
  max-width: none;
  max-height: 96dvh;
  padding: clamp(1rem, 4vmin, 2rem);
}

dialog.photograph .polaroid { flex: 2.2 1 0; min-width: 0; max-width: 100dvh; }
dialog.photograph .stack { --gap: 0.6rem; flex: 1 1 0; margin: 0; }

.polaroid {
  display: block;
  width: 100%;
  height: auto;
  box-shadow: 0 0.6rem 2rem #000a;
  rotate: -1.5deg;
}

#towel { display: flex; justify-content: space-between; gap: 0.6rem; margin: 0; }
#towel div { display: block; }
#towel dt { color: var(--lilac); font-size: 0.8rem; }
#towel dd { margin: 0; font-size: 1.15rem; font-weight: 800; line-height: 1.15; }

#tally,
#tally div { display: flex; justify-content: space-between; gap: 0; margin: 0; }
#tally { flex-direction: column; }
#tally div { padding: 0.15rem 0; border-bottom: var(--edge); }
#tally div:first-child { color: var(--green); font-size: 1.3rem; font-weight: 800; }
#tally div.dry { color: #998cb8; }
#tally :is(dt, dd) { margin: 0; color: inherit; font: inherit; }

@media (max-width: 600px) {
  dialog.photograph { flex-direction: column; align-items: stretch; gap: 0.6rem; padding-block: 0.6rem; }
  dialog.photograph :is(.polaroid, .stack) { flex: none; }
  dialog.photograph .polaroid { align-self: center; max-width: max(14rem, 120dvh - 28rem); }
  dialog.photograph .stack { display: flex; flex-flow: row wrap; }
  dialog.photograph .stack > * { flex: 1 1 100%; margin: 0; }
  dialog.photograph .stack > .primary { margin-block: 0.15rem; }
  dialog.photograph .stack > button:not(.primary) { flex-basis: content; padding-inline: 0.6rem; }
}

/* A small screen leaves out the places that stayed dry, to keep the buttons in view. */
@media (max-width: 600px), (max-height: 500px) {
  #tally div.dry:nth-child(n + 3) { display: none; }
  dialog.photograph .stack { --gap: 0.35rem; }
  dialog.photograph h2 { font-size: 1.5rem; }
  dialog.photograph button { min-height: 2.4rem; }
}

@media (prefers-reduced-motion: no-preference) {
  dialog.photograph::backdrop { animation: flash 0.7s ease-out; }
  dialog.photograph .polaroid { animation: develop 1.5s ease-out; }
}

@keyframes flash {
  from { background: #fff; }
}

@keyframes develop {
  from { filter: brightness(3) saturate(0); rotate: 3deg; }
}

/* The album */

dialog.album {
  display: grid;
  grid-template-columns: repeat(auto-fit, minmax(min(17rem, 100%), 1fr));
  grid-auto-rows: max-content;
  align-items: center;
  gap: 1.5rem;
  width: min(72rem, 96vw);
  max-width: none;
  max-height: 96dvh;
  padding: 1.5rem;
}

.album :is(figure, .stack) { --gap: 0.6rem; margin: 0; text-align: center; }
.album figure { display: grid; grid-template-columns: 1fr auto; align-items: center; gap: 0.9rem 0.6rem; }
.album .polaroid { grid-column: span 2; }
.album figure button { min-height: 2.4rem; padding-inline: 0.9rem; font-size: 0.9rem; }
.album figure:nth-child(odd) .polaroid { rotate: 1.8deg; }
.album figcaption { margin: 0; color: var(--cream); font-size: 1rem; text-align: start; }

#total {
  color: var(--green);
  font: italic 700 4.2rem/1 var(--font-heading);
  text-shadow: 0 0 0.5em #12c984;
}
