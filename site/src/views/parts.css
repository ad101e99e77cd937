.tag {
  padding: 0.05rem 0.5rem;
  border: 1px solid transparent;
  border-radius: 0.4rem;
  background: var(--tier-soft);
  font-size: 0.82rem;
}
.tag small { color: var(--tier); font-size: 0.72rem; font-weight: 600 }
.tag.undecided { border: 1px dashed var(--warning-mark); background: none }
