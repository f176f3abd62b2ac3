.mark {
  display: inline-block;
  flex: none;
  box-sizing: border-box;
  width: 12px;
  height: 12px;
  border-radius: 50%;
  background: var(--outcome);
}

.mark[data-outcome="runaround"] { background: none; border: 3px solid var(--outcome); }
.mark[data-outcome="dead_end"] { border-radius: 15%; }
.mark[data-outcome="gave_up"] { border-radius: 0; clip-path: polygon(0 0, 100% 0, 50% 100%); }
