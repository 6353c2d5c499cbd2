.toolbar { display: flex; flex-wrap: wrap; align-items: center; gap: 4px; }
.toolbar button { min-height: 40px; border-radius: 99px; }
