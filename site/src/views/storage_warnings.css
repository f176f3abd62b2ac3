/* It stays in view, since a change may be made far down the page. */
.unstored { position: sticky; top: 0.4rem; z-index: 5; flex-wrap: wrap; align-items: center; gap: 0.4rem 0.6rem; margin-top: 0.6rem; }
.unstored { background: color-mix(in srgb, var(--warning) 14%, var(--card)); border: 2px solid var(--warning); }
.unstored p { flex: 1 1 28rem; margin: 0; }

.unreadable { flex-wrap: wrap; margin-top: 1rem; }
