@import "stet/look";

/* The build works out the page's colors from this one. `stet doc PAGE-PARTS.look` has the other settings, and the classes. */
@palette { color: #2a5bd7 }

main { display: grid; grid-template-columns: repeat(6, 1fr); gap: 8px; background: #888 }
main > :first-child { grid-column: 2 }
