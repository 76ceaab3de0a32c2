.board {
  position: relative;
  overflow: hidden;
  border-radius: 10px;
  box-shadow: 0 0 0 1px #0003, 0 10px 30px #0003;
  user-select: none;
}

svg { display: block; width: 100% }
.is-live svg { touch-action: none }

@media (prefers-reduced-motion: no-preference) {
  .camera { transition: transform 0.6s ease-in-out }
}

.pin { fill: #e0590f; stroke: #fff; stroke-width: 3; pointer-events: none }

.north-tag {
  position: absolute;
  inset: 0.6rem auto auto 0.6rem;
  margin: 0;
  padding: 0.2rem 0.7rem;
  border-radius: 1rem;
  background: #1f3f8f;
  color: #fff;
  font-size: 0.85rem;
  font-weight: 600;
  pointer-events: none;
}
