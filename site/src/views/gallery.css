canvas { display: block; width: 100%; aspect-ratio: 4 / 3; border-radius: 8px; background: #26171a; }
