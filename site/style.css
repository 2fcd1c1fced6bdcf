@import "stet/look";
@import "./layout.css";

@palette { color: #c8362b; gray: warm }

:root {
  --background: light-dark(#f8efdd, #211a15);
  --card: light-dark(#fffbf2, #2d241d);
  --font-heading: "Iowan Old Style", "Palatino Linotype", Palatino, Georgia, serif;
  --radius: 0.6rem;
  --yarn: #d92d20;
}
