/* It's wider than a hand drifts between two presses. */
.cover { position: fixed; z-index: 10; width: 48px; height: 48px; translate: -50% -50%; }
