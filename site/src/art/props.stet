// The trees, clouds and buildings that the mountain and its stations are drawn from. Each stands on
// the point (x, y), and is about 100 units across or high at a scale of 1.

pub view Conifer(x: Int, y: Int, scale: F64, color: Literal) {
  <g transform="translate({x} {y}) scale({scale})">
    <path d="M-3 2V-20H3V2Z" fill="#54402e"/>
    <path d="M0 -100L15 -66H8L23 -38H14L30 -10H-30L-14 -38H-23L-8 -66H-15Z" fill={color}/>
    <path d="M0 -100L15 -66H8L23 -38H14L30 -10H0Z" fill="#000" opacity="0.1"/>
  </g>
}

pub view AppleTree(x: Int, y: Int, scale: F64) {
  <g transform="translate({x} {y}) scale({scale})">
    <path d="M-5 2L-3 -40H3L5 2Z" fill="#6b4a30"/>
    <g fill="#7fa650">
      <circle cx="-20" cy="-50" r="22"/>
      <circle cx="20" cy="-52" r="23"/>
    </g>
    <circle cy="-68" r="27" fill="#92b85c"/>
    <path
      d="M-24 -50h0M-6 -76h0M12 -62h0M27 -46h0M-10 -52h0M10 -84h0"
      stroke="#d9573f"
      stroke-width="6"
      stroke-linecap="round"
    />
  </g>
}

pub view Cloud(x: Int, y: Int, scale: F64, opacity: F64 = 0.9) {
  <g class="drifting" style.animation-delay="{-x % 37}s">
    <path
      transform="translate({x} {y}) scale({scale})"
      d="M-48 0a11 11 0 0 1 4 -21a17 17 0 0 1 27 -11a21 21 0 0 1 39 5a14 14 0 0 1 22 9a9 9 0 0 1 2 18Z"
      fill="#fff"
      opacity={opacity}
    />
  </g>
}

pub view Sun(x: Int, y: Int, scale: F64) {
  <g transform="translate({x} {y}) scale({scale})" fill="#fff6cf">
    <circle r="62" opacity="0.18"/>
    <circle r="42" opacity="0.3"/>
    <circle r="25"/>
  </g>
}

pub view Chalet(x: Int, y: Int, scale: F64, roof: Literal = "#a8342a") {
  <g transform="translate({x} {y}) scale({scale})">
    <path d="M18 -56V-78H28V-48Z" fill="#8b8075"/>
    <path d="M-40 0V-42L0 -68L40 -42V0Z" fill="#f7ecd2"/>
    <path d="M-40 -36V-42L0 -68L40 -42V-36Z" fill="#9a6b43"/>
    <path d="M-50 -37L0 -71L50 -37" fill="none" stroke={roof} stroke-width="9"/>
    <path d="M-7 0V-26H7V0Z" fill="#5b4029"/>
    <path d="M-30 -14V-27H-17V-14ZM17 -14V-27H30V-14Z" fill="#f0bd55"/>
    <circle cy="-49" r="6" fill="#f7ecd2"/>
  </g>
}

// Its cap is snow, moss or damp.
pub view Boulder(x: Int, y: Int, scale: F64, color: Literal, cap: Literal) {
  <g transform="translate({x} {y}) scale({scale})">
    <path d="M-50 0L-38 -34L-10 -54L24 -46L42 -26L50 0Z" fill={color}/>
    <path d="M-38 -34L-10 -54L24 -46L35 -34L14 -28L-4 -36L-20 -26Z" fill={cap}/>
    <path d="M8 -50L24 -46L42 -26L50 0H16L18 -24Z" fill="#1c2c55" opacity="0.14"/>
  </g>
}

// A tuft, about a quarter of the others' size.
pub view Grass(x: Int, y: Int, color: Literal) {
  <path d="M{x - 7} {y}l-6 -17l9 10l2 -19l5 18l8 -14l-3 14l8 -5l-8 13Z" fill={color}/>
}

pub view Peak(x: Int, y: Int, scale: F64, color: Literal) {
  <g transform="translate({x} {y}) scale({scale})">
    <path d="M-90 0L-38 -58L-26 -64L0 -100L24 -68L40 -60L92 0Z" fill={color}/>
    <path d="M-26 -64L0 -100L24 -68L14 -58L6 -70L-4 -52L-13 -68Z" fill="#fff" opacity="0.92"/>
    <path d="M0 -100L24 -68L40 -60L92 0H22L4 -44L9 -66Z" fill="#1c2c55" opacity="0.12"/>
  </g>
}
