.own-cabin { display: grid; grid-template-columns: 3fr 4fr 4fr 4fr; gap: 0.4rem; }
label { min-width: 0; gap: 0.15rem; margin: 0; font-weight: 400; }
input { width: 100%; min-width: 0; }

@media (width < 40rem) {
  .own-cabin { grid-template-columns: 1fr 1fr; }
}
