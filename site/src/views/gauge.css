figure {
  width: clamp(6rem, 21vmin, 12rem);
  margin: 0;
  color: var(--lilac);
}

figure.brimming { color: #ff7a6b; }

figcaption {
  margin: 0;
  color: inherit;
  font-weight: 700;
  text-align: center;
}

svg { display: block; width: 100%; }
.deck { fill: var(--glass); stroke: #ffffff26; stroke-width: 0.07; }
.pool { fill: var(--pink); opacity: 0.7; }
.hem { fill: none; stroke: currentColor; stroke-width: 0.16; }
.cross { stroke: #ffffff30; stroke-width: 0.06; }
.tilt { stroke: var(--gold); stroke-width: 0.16; stroke-linecap: round; }
.weight { fill: var(--gold); }
.speaker { fill: var(--green); }
.couple { fill: var(--cream); }
.dog { fill: var(--ink); stroke: var(--cream); stroke-width: 0.12; }
