// The waterfall, with the moon of this night and as much of the moonbow as you have earned.
import ../rules/closeness { Closeness, whole_bow }
import ../rules/exchange { Exchange }
import ../rules/glossary { meaning }
import ../rules/phrase { Image }
import ../rules/poem { Poem }
import ./glyph { strokes }
import ./landscape { Bank, Gorge, Paints, Pool, Sky }

const full_moon_night = 5
const moon_radius = 34.0
const bow_colors: [Literal] = ["#ff9d9d", "#ffc58f", "#fff0a3", "#a8efb9", "#93d0ff", "#c0a6ff"]

// Before an exchange begins, the picture shows the waterfall at its best.
pub view Scene(exchange: Exchange?) {
  night = exchange?.night() else full_moon_night
  closeness: Closeness = exchange?.closeness else whole_bow

  <svg
    class="scene"
    viewBox="0 0 600 1000"
    preserveAspectRatio="xMidYMid slice"
    role="img"
    aria-label="A waterfall at night, with a moonbow in its spray"
  >
    <Paints/>
    <Sky/>
    <Moon night={night}/>
    <Gorge/>
    <Pool/>
    <Moonbow closeness={if exchange?.ending is some(:farewell(_)) { 0 } else { closeness }}/>
    <Bank/>
    <Stone/>
    <Walker x={222}/>
    if exchange?.ending is some(:meeting(_)) { <g class="arriving"><Walker x={264}/></g> }
    if exchange is some(shown) { <Spirits poems={shown.poems}/> }
  </svg>
}

// The lit part lies between one limb and the edge of the shadow, which is half of an ellipse.
fn moon_outline(night: Int) -> Text {
  fullness = (F64(night - full_moon_night) * 0.26).cos()
  limb = if night <= full_moon_night { 1 } else { 0 }
  shadow = if fullness >= 0.0 { limb } else { 1 - limb }
  (r, width) = (moon_radius, (moon_radius * fullness.abs()).to_fixed(1))
  "M0 -{r}A{r} {r} 0 0 {limb} 0 {r}A{width} {r} 0 0 {shadow} 0 -{r}"
}

view Moon(night: Int) {
  <g transform="translate(160 222) rotate(-14)">
    <circle r="130" fill="url(#mist)" opacity="0.25"/>
    <circle r={moon_radius} fill="#46598a"/>
    <path class="moon" d={moon_outline(night)} fill="#fbf3d9"/>
  </g>
}

// Each band is as many units long as the bow has steps, so a dash of `closeness` draws its share.
view Moonbow(closeness: Closeness) {
  <g class="moonbow" class.whole={closeness == whole_bow}>
    for i, color in bow_colors key i {
      radius = 222 - i * 6
      arc = "M{304 - radius} 700a{radius} {radius} 0 0 1 {2 * radius} 0"
      <path class="unearned" d={arc} stroke={color}/>
      <path
        class="band"
        d={arc}
        stroke={color}
        pathLength={whole_bow}
        stroke-dasharray="{closeness} {whole_bow + 1}"
      />
    }
  </g>
}

view Stone() {
  <g transform="translate(360 846)">
    <circle r="70" fill="url(#glow)"/>
    <path fill="#f3e7c9" d="M-44 6l40-8 16 18-44 10z"/>
    <path fill="#27365c" d="M-28 6c-6-22 12-38 36-38s44 16 42 36c-14 12-62 12-78 2z"/>
    <path fill="#51679b" d="M-26-8c4-15 18-24 34-24 12 0 22 4 30 10-24-8-48-2-64 14z"/>
  </g>
}

view Walker(x: Int) {
  <g class="walker" transform="translate({x} 838)">
    <path d="M-19 0c2-26 3-48 8-62q11-9 22 0c5 14 6 36 8 62zM-22-72 0-88l22 16q-22 6-44 0z"/>
    <circle cy="-70" r="7"/>
  </g>
}

table haunt(image: Image) -> (Int, Int) {
  :heron   => (130, 742)
  :lantern => (470, 390)
  :moth    => (420, 226)
  :bridge  => (308, 288)
  :pine    => (112, 364)
  :bell    => (306, 196)
  :plum    => (190, 432)
  :frost   => (486, 486)
  :boat    => (462, 738)
  :fox     => (92, 490)
}

// An image appears in the landscape once it has a meaning.
view Spirits(poems: List<Poem>) {
  for image in Image.all {
    feeling = meaning(poems, image) else continue
    (x, y) = haunt(image)
    <g class="spirit" transform="translate({x} {y})">
      <circle r="48" fill="url(#glow)" opacity="0.6"/>
      <path transform="translate(-24 -26)" d={strokes(image)}/>
      <text y="38">{feeling.name}</text>
    </g>
  }
}
