@import "stet/look";
@import "./styles/layout.css";
@import "./styles/drawing.css";
@import "./styles/manifest.css";
@import "./styles/checks.css";
@import "./styles/forms.css";
@import "./styles/calls.css";
@import "./styles/rehearsal.css";
@import "./styles/narrow.css";
@import "./styles/print.css";

/* The page is dark, as it is backstage, with the yellow of a ratchet strap. */
@palette { color: #f5c431; gray: cool }

:root { --radius: 6px; --font-size: 14px; --strap: #f5c431; --brace: #8ce05a; --alarm: #ff5a52; --caution: #ffa040 }

[data-department=rigging] { --department: #c9a27a }
[data-department=power] { --department: #e58fb8 }
[data-department=lights] { --department: #b9a1f2 }
[data-department=audio] { --department: #6db5ee }
[data-department=backline] { --department: #6fd0b0 }
[data-department=production] { --department: #c3d178 }
