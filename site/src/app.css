main {
  display: grid;
  grid-template: "instrument masthead" auto "instrument desk" 1fr / minmax(0, 1fr) 370px;
  gap: 10px 36px;
  max-width: 1240px;
  margin: 0 auto;
  padding: 16px 24px;
  background: none;
}

.instrument {
  grid-area: instrument;
  display: grid;
  grid-template-rows: auto auto minmax(calc(var(--beats) * 25px + 34px), 1fr);
}

@media (min-width: 861px) {
  .instrument { align-self: start; min-height: calc(min(100dvh, 1040px) - 32px); }
}

@media (max-width: 860px) {
  main {
    grid-template: "masthead" "instrument" "desk" / minmax(0, 1fr);
    max-width: 640px;
    padding: 10px 8px 24px;
  }
}
