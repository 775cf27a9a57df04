@import "stet/look";
@import "./skies.css";

@palette { color: #b8432d; gray: warm }

.scene { width: 900px; text-anchor: middle; --ink: #2b3150; --enlarge: 1; --lettering: 25px }
