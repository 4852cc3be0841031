@import "stet/look";

@palette { color: #ff4fa7 }

:root {
  --pink: #ff4fa7;
  --green: #3dffb0;
  --gold: #ffd98a;
  --cream: #fff4e2;
  --ink: #1a1230;
  --lilac: #c9bce6;
  --glass: #120c28e6;
  --edge: 1px solid #ffffff26;
  --font-heading: Georgia, "Liberation Serif", serif;
}

body {
  background: #0b0820;
}

main,
#stage {
  position: fixed;
  inset: 0;
  width: 100%;
  height: 100%;
  color: var(--cream);
  user-select: none;
}

#stage {
  cursor: crosshair;
  touch-action: none;
}

small {
  color: var(--lilac);
}

.for-touch {
  display: none;
}

@media (pointer: coarse) {
  .for-touch { display: block; }
  .for-mouse { display: none; }
}

/* Cards */

dialog {
  border: var(--edge);
  background: var(--glass);
  color: var(--cream);
}

dialog h2 {
  font: italic 700 2rem/1.1 var(--font-heading);
}

dialog button {
  min-height: 2.9rem;
  padding-inline: 1.3rem;
  border-radius: 2rem;
  font-size: 1rem;
  font-weight: 700;
}

dialog button.primary {
  background: var(--pink);
  color: var(--ink);
}

/* A banner keeps to the top and the bottom of the window, and leaves the reception in view. */
dialog.banner {
  display: flex;
  flex-direction: column;
  align-items: center;
  justify-content: space-between;
  width: 100%;
  max-width: none;
  height: 100%;
  max-height: none;
  margin: 0;
  padding: 1.5vh 0.75rem 0.75rem;
  border: 0;
  border-radius: 0;
  background: linear-gradient(#0b0820f0, #0b0820b0 10%, transparent 22%);
}

dialog.banner::backdrop {
  background: none;
  backdrop-filter: none;
}

.banner h1 {
  color: #ffe3f2;
  font: italic 700 clamp(2.2rem, min(9vh, 11vw), 6rem)/1 var(--font-heading);
  text-align: center;
  text-shadow: 0 0 0.1em var(--pink), 0 0 0.4em var(--pink), 0 0 0.9em var(--pink);
}

.banner h1 span {
  display: inline-block;
  color: #dcfff0;
  text-shadow: 0 0 0.1em #12c984, 0 0 0.4em #12c984, 0 0 0.9em #12c984;
}

.panel {
  display: flex;
  flex-wrap: wrap;
  align-items: start;
  gap: 0.5rem 1.5rem;
  width: min(100%, 66rem);
  padding: 0.8rem 1.3rem;
  border: var(--edge);
  border-radius: 1rem;
  background: var(--glass);
}

.panel p {
  flex: 1 1 9rem;
  margin: 0;
  line-height: 1.3;
}

.panel b {
  display: block;
  color: var(--gold);
  font: italic 700 1.25rem/1.2 var(--font-heading);
}

.panel button {
  align-self: center;
}

.panel small {
  flex-basis: 100%;
}

@media (max-width: 600px) {
  .panel p,
  .panel button { flex-basis: 100%; }
  .panel b { display: inline; margin-right: 0.4em; font-size: 1.1rem; }
}
