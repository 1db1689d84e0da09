h2 { outline: 0; }
