@import "stet/look";
@import "./sheets.css";

@palette { color: #1f7a4a; gray: warm }
