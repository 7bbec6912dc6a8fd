.calendar { grid-area: calendar; }

/* The rim turns clockwise under the notch, so its seasons run the other way. Its inset and
   mask leave the dark middle, whose size wheel.stet has too. */
.rim {
  position: absolute;
  inset: 4%;
  border-radius: 50%;
  background: conic-gradient(from 0.07turn, #86ad45 25%, #a5d8dc 0 50%, #8194d9 0 75%, #e08a3c 0);
  mask: radial-gradient(closest-side, transparent 61%, black 62%);
  color: #141a1c;
}

.rim :global(svg) {
  position: absolute;
  inset: 44%;
  width: 12%;
  height: 12%;
  transform: rotate(calc(-0.055turn - var(--season) * 0.25turn)) translateY(-337%);
}

.rim :global(svg:nth-child(1)) { --season: 0; }
.rim :global(svg:nth-child(2)) { --season: 1; }
.rim :global(svg:nth-child(3)) { --season: 2; }
.rim :global(svg:nth-child(4)) { --season: 3; }

.wheel::after {
  content: "";
  position: absolute;
  top: -3px;
  border: 8px solid transparent;
  border-top: 14px solid white;
  filter: drop-shadow(0 1px 2px black);
}

.hub { display: grid; margin: 0; text-align: center; line-height: 1.25; }
.hub strong { font: calc(var(--dial) * 0.125) var(--font-heading); }
.hub small { font-variant-numeric: tabular-nums; }
