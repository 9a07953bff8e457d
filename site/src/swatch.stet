// A swatch is a drawing of a test tile, dipped in a glaze that has kept its promise.
import ../../share/glaze { Promise, Surface }

// The words beside a swatch say what it shows, so screen readers skip it.
pub view Swatch(promise: Promise, width: Int = 48) {
  <svg class="tile" viewBox="0 0 48 64" width={width} aria-hidden="true">
    <SwatchShapes promise={promise}/>
  </svg>
}

// These are 48 wide and 64 high, and go inside an svg.
pub view SwatchShapes(promise: Promise) {
  <rect x="2" y="2" width="44" height="60" rx="6" fill="#dcc3a0"/>
  <path d="M2 8q0-6 6-6h32q6 0 6 6v40q-10 5-22 2t-22 1z" fill="{promise.color}"/>
  <path d="M2 8q0-6 6-6h32q6 0 6 6v12q-12 8-24 6t-20 4z" fill="black" opacity=".1"/>
  match promise.surface {
    :glossy => <Shine/>
    :satin => <path
      d="M11 12v26"
      stroke="white"
      stroke-width="8"
      stroke-linecap="round"
      opacity=".14"
    />
    :matte => {}
    :speckled => <Speckles/>
    :crackle => <Crackle/>
    :crystalline => <Crystals/>
    :runny => <g>
      <path
        d="M10 44v11M23 44v14M37 44v10"
        stroke="{promise.color}"
        stroke-width="6"
        stroke-linecap="round"
      />
      <path
        d="M10 18v36M17 22v16M23 20v37M30 19v22M37 14v39"
        stroke="white"
        stroke-linecap="round"
        opacity=".3"
      />
    </g>
  }
  <circle cx="24" cy="10" r="3" fill="#3a2c22" opacity=".7"/>
  <rect x="2" y="2" width="44" height="60" rx="6" fill="none" stroke="#80664d" opacity=".5"/>
}

view Shine() {
  <path d="M9 12v18m0 5v3" stroke="white" stroke-width="3" stroke-linecap="round" opacity=".55"/>
}

view Speckles() {
  for i in 0..22 key i {
    <circle
      cx={6 + i * i * 7 % 37}
      cy={6 + i * 13 % 41}
      r={if i % 3 == 0 { 1.2 } else { 0.7 }}
      fill="#33200f"
      opacity=".7"
    />
  }
}

view Crackle() {
  <path
    d="M3 16l11 4 9-4 10 6 12-4M3 34l9-4 11 6 11-4 11 5M12 3l2 17-2 10 3 18M35 3l-2 19 1 10-3 18M23 16v20l-8 7"
    fill="none"
    stroke="#241a12"
    stroke-width=".7"
    opacity=".5"
  />
}

view Crystals() {
  for i, (x, y, radius) in [(14, 22, 7), (33, 31, 9), (15, 40, 5), (38, 13, 4)] key i {
    <circle
      cx={x}
      cy={y}
      r={radius}
      fill="white"
      fill-opacity=".3"
      stroke="white"
      stroke-opacity=".6"
      stroke-dasharray="1 1"
    />
    <circle cx={x} cy={y} r="1.2" fill="white" opacity=".8"/>
  }
}
