.mark {
  display: inline-block;
  flex: none;
  box-sizing: border-box;
  width: 0.7em;
  height: 0.7em;
  border-radius: 50%;
  background: var(--outcome);
}

.mark[data-outcome="runaround"] { background: none; border: 0.18em solid var(--outcome); }
.mark[data-outcome="dead_end"] { border-radius: 15%; }
