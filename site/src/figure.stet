// The visitor, seen from behind with her hands clasped. Her colors are in style.css.
pub view Figure() {
  <svg viewBox="0 0 120 320" role="img" aria-label="The visitor">
    <ellipse class="shadow" cx="60" cy="311" rx="46" ry="7"/>
    <path class="legs" d="M40 230h16l-2 72h-9zM64 230h16l-5 72h-9z"/>
    <path class="shoes" d="M44 298h11v13h-19q-1-7 8-13zM65 298h11q9 6 8 13h-19z"/>
    <path class="coat" d="M47 66q-22 4-26 22l-7 152q46 14 92 0l-7-152q-4-18-26-22z"/>
    <path class="seam" d="M60 182v63"/>
    <path class="sleeve" d="M27 88l-12 50l34 30M93 88l12 50l-34 30"/>
    <ellipse class="skin" cx="60" cy="172" rx="11" ry="8"/>
    <g class="head">
      <path class="locks" d="M41 30q19-16 38 0q4 16 10 31q-29 9-58 0q6-15 10-31z"/>
      <path class="wisps" d="M47 39l-7 22M55 40l-3 23M64 39l3 24M72 37l7 24"/>
      <path class="beret" d="M35 31q-5-17 23-22l1-6h3v6q27 1 24 15q-22 10-51 7z"/>
    </g>
    <path class="scarf" d="M43 60q17 7 34 0l4 12l-5 3l6 42l-12 2l-5-41q-14 2-26-6z"/>
  </svg>
}
