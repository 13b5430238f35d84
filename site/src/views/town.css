svg { position: fixed; z-index: -1; left: 0; width: 100%; pointer-events: none; }

.stars { top: 0; height: 100%; fill: #fff9; }
.town { bottom: 0; height: max(240px, 10vw); }
.far { fill: #382b55; }
.near { fill: #15132e; }

rect { fill: #242046; transition: fill 0.6s; }
rect.lit { fill: #ffcf70; }
