@import "stet/look";

@palette { color: #31508f; gray: warm }

:root {
  --radius: 0.7rem;
  --shade: light-dark(#4c6cb3, #6c8ddb);
  --sun: #f7a21b;
  --night: light-dark(#dcd8d0, #3a3835);
}
