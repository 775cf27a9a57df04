@import "stet/look";
@import "./skies.css";

@palette { color: #b8432d; gray: warm }

.scene { width: 900px }
