// What goes up when a family wins.
import ../rules/chart

pub view Rosette(kind: chart.Rosette, size: Int) {
  live color: Literal = if kind == :flawless { "#e0a526" } else { "#b5382d" }

  <svg
    class="rosette"
    viewBox="-24 -24 48 66"
    width={size}
    role="img"
    aria-label={if kind == :flawless { "Gold rosette" } else { "Red rosette" }}
  >
    <path d="M-12 10L-19 38L-10 34L-5 41L1 14ZM12 10L19 38L10 34L5 41L-1 14Z" fill={@color}/>
    <circle r="18" fill={@color} stroke={@color} stroke-width="9" stroke-dasharray="5.2 1.87"/>
    <circle r="13" fill="#fffcf3" stroke="#0003"/>
    <path d="M0 8C-14 -1 -6 -11 0 -4C6 -11 14 -1 0 8Z" fill={@color}/>
  </svg>
}

const flag_colors: List<Literal> = ["#b5382d", "#fffcf3", "#e9b43c", "#3f7d3c"]

// Three swags of flags, each of which hangs in a parabola.
pub view Bunting() {
  <svg class="bunting" viewBox="0 0 900 60" aria-hidden="true">
    <path d="M0 0q150 56 300 0q150 56 300 0q150 56 300 0" fill="none" stroke="#4b3a29"/>
    for flag in 0..30 {
      along = (F64(flag % 10) + 0.5) / 10.0
      <path
        d="M-10 0H10L0 24Z"
        fill={flag_colors[flag % flag_colors.size]}
        transform="translate({30 * flag + 15} {112.0 * along * (1.0 - along)}) rotate({20.0 - 40.0 * along})"
      />
    }
  </svg>
}
