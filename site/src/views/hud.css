/* The pointer goes through everything but the buttons, so the dog can be led anywhere. */
header,
footer {
  position: absolute;
  inset-inline: 0.75rem;
  display: flex;
  justify-content: space-between;
  gap: 0.5rem;
  pointer-events: none;
}

header { top: 0.75rem; }
footer { bottom: 0.75rem; align-items: end; }

.plate {
  margin: 0;
  padding: 0.45rem 0.9rem;
  border: var(--edge);
  border-radius: 0.8rem;
  background: var(--glass);
  font-variant-numeric: tabular-nums;
}

h2 { margin: 0; font: italic 700 1.4rem/1.2 var(--font-heading); }
dl { display: flex; gap: 1.1rem; white-space: nowrap; }
dl div { display: block; }
dt { color: var(--lilac); font-size: 0.8rem; }
dd { margin: 0; font-size: 1.6rem; font-weight: 800; line-height: 1.15; }
dd small { font-size: 0.9rem; }
.enough dd { color: var(--green); text-shadow: 0 0 0.6em #12c984; }

/* It hangs over the plate's edge, so that nothing moves when it appears. */
#prospect {
  position: absolute;
  padding: 0.1rem 0.55rem;
  border-radius: 1rem;
  color: var(--ink);
  font-size: 0.85rem;
  text-shadow: none;
}

#caption {
  max-width: 46rem;
  margin: 0;
  padding: 0.5rem 1.2rem;
  border-radius: 1.2rem;
  background: var(--cream);
  color: var(--ink);
  text-align: center;
}

#caption.urgent { background: var(--gold); }
#caption q { font: italic 1.25rem/1.25 var(--font-heading); }
#caption small { display: block; color: #a3115c; font-size: 0.95rem; font-weight: 700; }

.buttons { display: flex; align-items: end; gap: 0.4rem; }

button {
  border-radius: 50%;
  pointer-events: auto;
  touch-action: manipulation;
}

button.icon { width: 2.6rem; height: 2.6rem; border: var(--edge); background: var(--glass); }

.bark {
  width: 5.6rem;
  height: 5.6rem;
  padding: 0;
  border: 0;
  background: var(--pink);
  box-shadow: 0 0 1.6rem #ff4fa780;
  color: var(--ink);
  font: italic 700 1.5rem var(--font-heading);
}

.bark.sit { background: var(--gold); }

@media (max-width: 600px), (max-height: 500px) {
  .plate { padding: 0.35rem 0.6rem; }
  h2 { font-size: 1rem; }
  dl { gap: 0.6rem; }
  dt { font-size: 0.7rem; }
  dd { font-size: 1.2rem; }
}

/* paint/camera.stet leaves room for the caption, so change its footer_height along with these. */
@media (max-width: 1000px), (max-height: 500px) {
  #caption { padding: 0.3rem 0.8rem; }
  #caption q { font-size: 1rem; }
  #caption small { font-size: 0.8rem; }
}

@media (max-width: 560px) {
  footer { flex-wrap: wrap; }
  #caption { flex-basis: 100%; order: -1; }
}
