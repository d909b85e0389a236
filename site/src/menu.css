.moves-stamp {
  display: grid;
  place-items: center;
  width: 2rem;
  height: 2rem;
  border: 4px double var(--faint);
  border-radius: 50%;
  font-weight: 700;
  rotate: -12deg;
}

.gold { border-color: #8a6208; background: var(--gold); color: #2a1400 }
