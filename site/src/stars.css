.stars { display: inline-block; line-height: 1; white-space: nowrap }

.stars::before {
  content: "★★★★★";
  background: linear-gradient(90deg, var(--star) var(--filled), var(--no-star) var(--filled));
  background-clip: text;
  color: transparent;
  print-color-adjust: exact;
}
