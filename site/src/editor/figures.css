.figures { display: flex; flex-wrap: wrap; gap: 0.4rem clamp(0.8rem, 2.5vw, 2rem); margin: 0; color: white; }
dt { color: #f3d9d4; font-size: 0.75rem; font-weight: 400; }
dd { margin: 0; font-size: 1.2rem; font-weight: 700; line-height: 1.2; }
