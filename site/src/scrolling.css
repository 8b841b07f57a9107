/* scrolling.stet says what each of these is for. */
@media screen {
  :global(html) { scrollbar-gutter: stable }
  .steady { min-height: var(--least-height) }
  .held { overflow-anchor: none }
}
