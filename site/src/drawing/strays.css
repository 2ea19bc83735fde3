.stray {
  cursor: pointer;
  transition: translate 1.2s linear;
}

#stray-twin {
  cursor: default;
  animation: appear 1.5s both;
}

.body { transition: scale 0.5s, rotate 0.5s }
.picked .body { animation: sway 2.4s ease-in-out infinite }
.safe .body { rotate: -5deg }
.left-hand .body { rotate: 5deg; scale: -1 1 }
.binned .body { rotate: 14deg; scale: 0.6 }
.binned:nth-child(odd) .body { rotate: -14deg }
.binned .tag, .binned .leader, .binned .shadow { opacity: 0 }

.tag { translate: var(--above) }
.leader { display: none }

.tag rect {
  fill: white;
  stroke: var(--ink);
  stroke-width: 0.7;
}

.stray .tag text { font: italic 17px var(--font-heading) }
.picked .tag rect { fill: var(--ink); stroke: white }
.picked .tag text { fill: white }

/* On a phone, either way up, a name is drawn large, wherever lettering.stet found room for it. */
@media (max-width: 560px), (max-width: 1080px) and (max-height: 480px) {
  .tag {
    translate: var(--aside);
    scale: 1.9;
  }

  .leader {
    display: inline;
    stroke: var(--ink);
    stroke-width: 3;
    pointer-events: none;
  }
}

@keyframes sway {
  0%, 100% { transform: rotate(-3deg) }
  50% { transform: rotate(3deg) }
}
