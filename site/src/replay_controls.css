.replay { display: grid; grid-template-columns: minmax(0, 1fr) 13rem; gap: 0.75rem; align-items: center; }
.replay input { width: 100%; min-width: 0; }
