/* A phone's header has no room for it beside the other buttons. */
@media (width < 30rem) {
  .finish { order: 1; flex: 1 0 100% }
}
