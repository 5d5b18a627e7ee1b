import ./wording

// Five stars, filled as far as the rating goes.
pub view StarRow(tenths: Int) {
  <span
    class="stars"
    role="img"
    aria-label="{wording.average(tenths)} out of 5 stars"
    style.--filled="{tenths * 2}%"
  ></span>
}
