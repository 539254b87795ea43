/* All five presets have to fit a phone that's 320 pixels wide. */
@media (max-width: 24rem) {
  .segmented button { padding-inline: 0.3rem }
}
