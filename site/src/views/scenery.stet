// The drawings that stand in for pictures. Each fills a frame of 320 by 180, and monitors.css moves
// the parts that have a class.
import ../rules/story { Picture }

pub view Scenery(picture: Picture) {
  match picture {
    :globe => <Globe/>
    :city => <City/>
    :parliament => <Parliament/>
    :coast => <Coast/>
    :countryside => <Countryside/>
    :markets => <Markets/>
    :space => <Space/>
    :stadium => <Stadium/>
    :weather => <Weather/>
  }
}

view Backdrop(color: Literal) {
  <rect width="320" height="180" fill={color}/>
}

view Cloud(x: Int, y: Int, color: Literal) {
  <path
    class="drift"
    d="M{x} {y}a11 11 0 0 1 3-21a17 17 0 0 1 32-5a13 13 0 0 1 14 26z"
    fill={color}
  />
}

// Squaring the index scatters the stars, in the same way every time.
view Stars() {
  for i in 1..40 {
    <circle cx={i * i * 37 % 317} cy={i * 53 % 179} r={0.5 + F64(i % 3) * 0.3} fill="#dbe6ff"/>
  }
}

view Globe() {
  <Backdrop color="#5e0d1a"/>
  <g fill="none" stroke="#e2434e">
    <circle class="spin" cx="160" cy="84" r="78" stroke-width="6" stroke-dasharray="120 43"/>
    <circle
      class="spin"
      cx="160"
      cy="84"
      r="108"
      stroke-width="18"
      stroke-dasharray="250 89"
      opacity="0.4"
    />
    <circle cx="160" cy="84" r="150" stroke-width="30" opacity="0.15"/>
  </g>
  <circle cx="160" cy="84" r="62" fill="#b81e2c"/>
  <path
    d="M112 52l22-18 20 4-6 18-16 10 6 12 18 10-4 22-12 22-8-30-4-22-14-12zM168 36l22-2 22 22 6 26-14-6-6 12-4 26-12 8-6-28-14-10 4-18 12-4-12-10z"
    fill="#ffd9d2"
  />
  <path
    d="M98 84h124M106 54h108M106 114h108M160 22c-44 30-44 94 0 124c44-30 44-94 0-124"
    fill="none"
    stroke="#fff"
    opacity="0.3"
  />
}

view City() {
  <Backdrop color="#43397c"/>
  <ellipse cx="200" cy="170" rx="260" ry="125" fill="#a8558b"/>
  <ellipse cx="200" cy="170" rx="190" ry="90" fill="#f58f76"/>
  <circle cx="205" cy="88" r="20" fill="#ffdf9e"/>
  <Cloud x={236} y={46} color="#c97ba0"/>
  for i, top in [84, 48, 96, 30, 68, 108, 92, 56, 80] key i {
    <rect x={i * 36} y={top} width="33" height="160" fill="#1b1c3e"/>
    <path
      d="M{i * 36 + 9} {top + 7}V180M{i * 36 + 23} {top + 17}V180"
      stroke="#ffd27a"
      stroke-width="6"
      stroke-dasharray="4 6 4 {6 + i % 3 * 10}"
    />
  }
}

view Parliament() {
  <Backdrop color="#86bde8"/>
  <Cloud x={30} y={52} color="#f2f8ff"/>
  <Cloud x={236} y={40} color="#f2f8ff"/>
  <path d="M128 62a32 34 0 0 1 64 0z" fill="#4e9488"/>
  <path d="M159 30V8h18l-4 5 4 5h-16v12z" fill="#d3202b"/>
  <path d="M20 90h104V60h72v30h104v70H20z" fill="#dcc9a3"/>
  <path d="M30 108h264M30 132h264" stroke="#6b6250" stroke-width="13" stroke-dasharray="7 10"/>
  <rect x="110" y="92" width="100" height="60" fill="#75694f"/>
  <path d="M102 94l58-24 58 24z" fill="#f6ebd0"/>
  <path d="M111 123h100" stroke="#f6ebd0" stroke-width="60" stroke-dasharray="8 10"/>
  <rect y="152" width="320" height="28" fill="#4d8a55"/>
}

view Coast() {
  <Backdrop color="#4a6078"/>
  <Cloud x={20} y={44} color="#33455a"/>
  <Cloud x={128} y={34} color="#64798f"/>
  <path class="pulse" d="M252 41L0 14v70z" fill="#fff3b8" opacity="0.3"/>
  <path d="M196 140l26-34h70l28 14v60H196z" fill="#222c38"/>
  <path d="M238 108l6-60h16l6 60z" fill="#f4f1ea"/>
  <path d="M243 60h18l1 13h-20zM240 86h24l1 13h-26zM242 35l10-10 10 10z" fill="#d3202b"/>
  <rect x="246" y="35" width="12" height="13" fill="#ffe27a"/>
  <g class="bob">
    <path d="M84 106V90h20v16M112 106V76h2v30" fill="#eef2f5"/>
    <path d="M70 104h62l-12 20H78z" fill="#e8792b"/>
  </g>
  <Waves y={120} color="#276681"/>
  <g transform="translate(-20 0)"><Waves y={142} color="#184a63"/></g>
}

view Waves(y: Int, color: Literal) {
  <path
    class="drift"
    d="M-40 {y}q22-14 45 0t45 0 45 0 45 0 45 0 45 0 45 0 45 0 45 0V190H-40z"
    fill={color}
    stroke="#cfe9f2"
    stroke-width="2"
  />
}

view Countryside() {
  <Backdrop color="#9dd5ee"/>
  <circle cx="40" cy="44" r="16" fill="#fff0a8"/>
  <path d="M0 100q80-36 170-6t150-10v96H0z" fill="#7dba68"/>
  for x in [120, 200, 272] {
    <g
      transform="translate({x} {30 + x / 12})"
      stroke="#fff"
      stroke-width="3"
      stroke-linecap="round"
    >
      <path d="M0 0v56"/>
      // The circle keeps the blades' box centred on their hub while they turn.
      <g class="spin">
        <circle r="26" fill="none" stroke="none"/><path d="M0 0v-25M0 0l22 12M0 0l-22 12"/>
      </g>
    </g>
  }
  <path d="M0 116q120-22 320 4v60H0z" fill="#529a4f"/>
  for x in [52, 109, 178, 251] {
    <g transform="translate({x} {106 + x % 15})">
      <path d="M-7 4v11M7 4v11" stroke="#2b2b30" stroke-width="3"/>
      <ellipse rx="15" ry="10" fill="#fffdf5"/>
      <ellipse class="bob" cx="16" cy="1" rx="6" ry="5" fill="#2b2b30"/>
    </g>
  }
}

view Markets() {
  <Backdrop color="#08222b"/>
  <path d="M0 30h320M0 60h320M0 90h320M0 120h320M0 150h320" stroke="#17424f"/>
  for i in 0..16 {
    <rect x={i * 20 + 4} y={140 - i * 3 - i * i % 7 * 4} width="12" height="120" fill="#14505a"/>
  }
  <path
    d="M0 118l36-14 24 12 40-38 26 16 38-30 24 14 42-36 22 10 40-26"
    fill="none"
    stroke="#3ddc8b"
    stroke-width="4"
    stroke-linejoin="round"
  />
  <circle class="pulse" cx="292" cy="26" r="7" fill="#c9ffe2"/>
}

view Space() {
  <Backdrop color="#0c1238"/>
  <Stars/>
  <g class="drift">
    <path d="M116 82L290-10l30 50L122 96z" fill="#6fc8ff" opacity="0.25"/>
    <path d="M116 84L280 18 121 95z" fill="#c6ecff" opacity="0.7"/>
    <circle cx="118" cy="89" r="8" fill="#fff"/>
  </g>
  <path d="M0 150l50-26 60 22 70-14 50 4v-12a20 20 0 0 1 40 0v14l50 8v34H0z" fill="#04061a"/>
}

const crowd_colors: List<Literal> = ["#5b6c9e", "#c8505a", "#c9cfe0", "#c8505a", "#e6b450"]

view Stadium() {
  <Backdrop color="#182341"/>
  for row, color in crowd_colors key row {
    <path
      d="M{row % 2 * 5} {10 + row * 11}H325"
      stroke={color}
      stroke-width="7"
      stroke-linecap="round"
      stroke-dasharray="0 11"
    />
  }
  <rect y="64" width="320" height="116" fill="#2e8b4a"/>
  <path d="M0 86h320M0 126h320M0 168h320" stroke="#379c55" stroke-width="20"/>
  <path d="M0 104h320M70 104l-34 46h248l-34-46" fill="none" stroke="#d8f3dd" stroke-width="2"/>
  <path d="M104 104V48h112v56" fill="#ffffff40" stroke="#fff" stroke-width="4"/>
  <g class="drift">
    <circle cx="178" cy="76" r="10" fill="#fff"/>
    <path d="M178 71l5 4-2 6h-6l-2-6z" fill="#182341"/>
  </g>
}

view Weather() {
  <Backdrop color="#1d63a8"/>
  <path
    d="M130 12l44 6-10 28 30 24 8 30 34 10-12 38-64 8-62 10 26-30-20-20 30-20-20-36zM58 70l34-8 8 34-30 22-22-14z"
    fill="#6dbb6a"
    stroke="#c4ecc0"
    stroke-width="2"
    stroke-linejoin="round"
  />
  <path
    d="M0 50q70-30 80-50M230 0q10 80 90 96M266 0q6 50 54 60"
    fill="none"
    stroke="#fff"
    opacity="0.4"
  />
  <circle cx="196" cy="104" r="13" fill="#ffd43b"/>
  <circle
    class="spin"
    cx="196"
    cy="104"
    r="21"
    fill="none"
    stroke="#ffd43b"
    stroke-width="7"
    stroke-dasharray="3 8"
  />
  <Cloud x={118} y={54} color="#f2f8ff"/>
  <path
    class="drift"
    d="M128 60l-4 10M142 60l-4 10M156 60l-4 10"
    stroke="#d5ecff"
    stroke-width="3"
  />
}
