/* A weaver needs her row in its true colors. */
figure { --chart-height: 22rem; --current-row-fade: 0 }
