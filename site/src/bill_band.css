.marker {
  --mark-size: 1.85rem;

  position: absolute;
  top: 0;
  display: grid;
  place-items: center;
  width: 2.2rem;
  height: 100%;
  padding: 0;
  translate: -50%;
}
