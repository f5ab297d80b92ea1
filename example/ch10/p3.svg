<svg xmlns="http://www.w3.org/2000/svg" viewBox="0 0 128 182"><text x="64" y="91" font-size="8" text-anchor="middle">Her own sister!</text></svg>
