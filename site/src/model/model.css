.stage {
  position: relative;
  height: clamp(22rem, 100dvh - 19.5rem, 44rem);
  overflow: hidden;
  background: linear-gradient(transparent, rgb(255 255 255 / 0.55)) #9fd0f0;
  --on-sky: #17283d;
  transition: background-color 0.8s;
}

.stage.dusk { background-color: #f2b48c; }
.stage.night { background: #3a4a82; --on-sky: #e8ecff; }
.stage.night > svg { filter: brightness(0.7) saturate(0.55); }

.stage > svg {
  width: 100%;
  height: 100%;
  cursor: grab;
  touch-action: none;
  user-select: none;
  outline-offset: -3px;
}

.overhead { position: absolute; left: 0.75rem; bottom: 0.75rem; }

.hint {
  position: absolute;
  top: 0.75rem;
  right: 0.9rem;
  max-width: 9.5rem;
  margin: 0;
  color: var(--on-sky);
  font-size: 0.8rem;
  text-align: right;
  pointer-events: none;
}

@media (max-width: 60rem) {
  .stage { height: max(38dvh, 16rem); }
  .hint { display: none; }
  .overhead { left: 0.5rem; bottom: 0.5rem; }
}
