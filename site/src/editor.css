.plot {
  position: relative;
  height: clamp(13rem, 30vh, 24rem);
  margin: 0.9rem 0.9rem 1.6rem 1.7rem;
}
