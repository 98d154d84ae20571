// Drawings: the rosette of a title page, and the sketches that stand for paintings.

// The sunburst, or shamsa, that an album traditionally opens with.
pub view Rosette(...svg) {
  <svg viewBox="-50 -50 100 100" aria-hidden="true" ...>
    for ray in 0..16 {
      <g transform="rotate({F64(ray) * 22.5})">
        <path d="M0 -49V-38" stroke="#c39a3e" stroke-width="0.7"/>
        <path d="M0 -41C8 -35 7 -29 5 -26H-5C-7 -29 -8 -35 0 -41" fill="#24479c" stroke="#c39a3e"/>
        <circle cy="-32" r="1.6" fill="#e9cf8a"/>
      </g>
    }
    <circle r="27" fill="#c39a3e"/>
    <circle r="23" fill="#24479c"/>
    for turn in [0, 45] {
      <rect x="-15" y="-15" width="30" height="30" transform="rotate({turn})" fill="#e9cf8a"/>
    }
    <circle r="10" fill="#b5432e" stroke="#c39a3e" stroke-width="2"/>
    <circle r="3" fill="#e9cf8a"/>
  </svg>
}

table Mood | sky: Literal | hills: Literal | meadow: Literal {
  night    | "#24479c"    | "#a98bc0"      | "#4f8a68"
  noon     | "#e0bb5f"    | "#d68a77"      | "#6f9b62"
  dawn     | "#e6a88c"    | "#8d74ad"      | "#3f7f74"
  spring   | "#7fc0c4"    | "#e8d3a0"      | "#79a45d"
  dusk     | "#8e3b46"    | "#dba55b"      | "#5c7f58"
  rain     | "#8fa6d4"    | "#6a629e"      | "#a9b56a"
}

// A landscape whose colors come from the id, so a painting is easy to find in both editions. The
// sun is on the left and the pavilion on the right, so it would be plain if the halves changed
// places.
pub view Sketch(id: Str, is_wide: Bool) {
  live number = id.bytes.sum(byte => Int(byte))
  live mood = Mood.all[@number % Mood.all.size]
  live left_edge = if is_wide { 0 } else { [0, 46, 100][@number / Mood.all.size % 3] }
  live width = if is_wide { 200 } else { 100 }

  <svg
    viewBox="{@left_edge} 0 {@width} 120"
    preserveAspectRatio="xMidYMid slice"
    aria-hidden="true"
  >
    <rect width="200" height="120" fill={@mood.sky}/>
    <circle class="sun" cx="34" cy="24" r="11" fill="#fbeab0"/>
    <path d="M108 22q6-8 13-3q8-6 13 2q-12 6-26 1" fill="#fff8e6" opacity="0.85"/>
    <path d="M0 70Q18 44 38 58Q60 24 86 44Q104 30 124 56Q160 40 200 66V120H0" fill={@mood.hills}/>
    <path d="M0 86Q50 70 100 82T200 78V120H0" fill={@mood.meadow}/>
    <path d="M0 108Q40 94 84 104T200 108" fill="none" stroke="#dfe8ee" stroke-width="5"/>
    for x in [22, 66, 128] {
      <path d="M{x} 92q-13-16 0-46q13 30 0 46v6" fill="#1f4d3a" stroke="#1f4d3a"/>
    }
    <path d="M152 52q-4-14 16-26q20 12 16 26" fill="#3aa6a6"/>
    <path class="pavilion" d="M148 52h40v44h-40" fill="#f3e2bd"/>
    <path d="M159 96V72q0-7 9-12q9 5 9 12v24" fill="#b5432e"/>
    for x in [8, 44, 54, 92, 108, 140] {
      <circle cx={x} cy={90 + x % 7} r="1.8" fill="#fff3d6"/>
    }
  </svg>
}
