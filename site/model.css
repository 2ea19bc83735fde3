/* The materials of the model, which all the files in src/drawing share. */

.stage {
  position: relative;
  --margin-ink: #b9b9b9;
  --sky: #2b2b2b;
  background: #252525 radial-gradient(ellipse at 50% 55%, #ffffff1c, transparent 70%);
  transition: background-color 2s;
}

.stage.morning {
  --margin-ink: #444;
  --sky: #dcdcdc;
  background-color: #cfcfcf;
}

.caption {
  position: absolute;
  top: 0.6rem;
  right: 0.8rem;
  display: grid;
  font: 0.68rem var(--font-drafting);
  color: var(--margin-ink);
  text-align: right;
  pointer-events: none;
}

.caption i {
  font: italic 1.05rem/1.5 var(--font-heading);
  color: white;
}

.model {
  display: block;
  width: 100%;
  height: 100%;
  user-select: none;
}

.model text {
  font-family: var(--font-drafting);
  font-size: 13px;
  text-anchor: middle;
  stroke: none;
}

.card-stock {
  stroke: #777;
  stroke-width: 0.6;
  stroke-linejoin: round;
}

.card-stock * { vector-effect: non-scaling-stroke }

.model .top { fill: white }
.model .front { fill: #f1f1f1 }
.model .flank { fill: #dadada }
.model .recess { fill: #c2c2c2 }
.model .cut { fill: url(#hatch); stroke: #333 }
.model .floor { fill: #ececec }
.model .floorboard { stroke: #d8d8d8 }
.model .score { fill: none; stroke: #aaa }
.model .door-swing { fill: none; stroke-dasharray: 4 3 }
.model .shadow { fill: #00000014; stroke: none }
.model .moonlight { fill: white; stroke: none; transition: d 1.2s }
.model .night-sky { fill: var(--sky); transition: fill 2s }
.model .hand { fill: var(--ink); stroke: none; transition: rotate 1.2s }
.model .needles { fill: white; stroke: #555; stroke-width: 1.6 }
.model .dimension { fill: none; stroke: var(--margin-ink); stroke-width: 0.8 }
.model .measurement { fill: var(--margin-ink) }
.model .note { fill: #555; stroke: white; stroke-width: 4; paint-order: stroke }
.model .cutout { animation: appear 1.4s both }

.model .snowflake {
  fill: white;
  stroke: none;
  animation: fall 5s linear infinite;
}

.model .wisp {
  fill: none;
  stroke: #777;
  stroke-width: 1.4;
  animation: rise 2.5s linear infinite;
}

/* On a wall, y runs upward. */
@keyframes fall {
  0% { opacity: 0 }
  30%, 70% { opacity: 1 }
  100% { opacity: 0; translate: 3px -16px }
}

@keyframes rise {
  0% { opacity: 0 }
  40% { opacity: 1 }
  100% { opacity: 0; translate: 0 14px }
}
