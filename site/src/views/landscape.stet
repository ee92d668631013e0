// The parts of the picture that never change. It is 600 units wide and 1000 tall.
import random

data Speck { x: Int, y: Int, size: F64 }

fn scatter(seed: Int, count: Size, left: Int, top: Int, width: Int, height: Int) -> List<Speck> {
  var rng = random.new(seed), specks = List<Speck>()
  for _ in 0..count {
    (x, y) = (left + rng.below(width), top + rng.below(height))
    specks.push(Speck { x, y, size: 0.6 + rng.float() })
  }

  specks
}

const stars = scatter(3, 80, 0, 0, 600, 340)
const droplets = scatter(5, 36, 200, 610, 220, 90)

pub view Paints() {
  <defs>
    <linearGradient id="sky" x2="0" y2="1">
      <stop stop-color="#070b1f"/>
      <stop offset="1" stop-color="#2f4a7d"/>
    </linearGradient>
    <linearGradient id="rock" x2="0" y2="1">
      <stop stop-color="#0d1530"/>
      <stop offset="1" stop-color="#1b2d52"/>
    </linearGradient>
    <linearGradient id="falls" x2="0" y2="1">
      <stop stop-color="#d5e4f7"/>
      <stop offset="0.15" stop-color="#7d9fd0"/>
      <stop offset="1" stop-color="#b9d0ee"/>
    </linearGradient>
    <linearGradient id="pool" x2="0" y2="1">
      <stop stop-color="#35548a"/>
      <stop offset="1" stop-color="#0c1530"/>
    </linearGradient>
    <radialGradient id="mist">
      <stop stop-color="#e4eefc" stop-opacity="0.75"/>
      <stop offset="1" stop-color="#e4eefc" stop-opacity="0"/>
    </radialGradient>
    <radialGradient id="glow">
      <stop stop-color="#ffd98a" stop-opacity="0.4"/>
      <stop offset="1" stop-color="#ffd98a" stop-opacity="0"/>
    </radialGradient>
  </defs>
}

pub view Sky() {
  <rect width="600" height="420" fill="url(#sky)"/>
  for i, star in stars key i {
    <circle class="star phase-{i % 4}" cx={star.x} cy={star.y} r={star.size}/>
  }
}

pub view Gorge() {
  <path fill="#213563" d="M0 330l70-34 60 22 90-40 70 34 60-18 80 20 90-50 80 36v200H0z"/>
  <path fill="#16244a" d="M0 360l120-22 130 8h120l110-18 120 12v380H0z"/>
  <path fill="url(#falls)" d="M262 346q44-10 90 0c10 90 16 230 26 356H238c10-126 14-266 24-356z"/>
  for i in 0..13 {
    <path class="stream phase-{i % 4}" d="M{267 + i * 20 / 3} 346q{i - 6} 80 {(i - 6) * 4} 356"/>
  }
  <path
    fill="url(#rock)"
    d="M0 268l46 8 38 24 62 4 48 22 50 4 26 14-8 48-16 30 6 56-18 44 4 62-26 52-8 66H0z"
  />
  <path
    fill="url(#rock)"
    d="M600 250l-52 14-30 30-58 6-44 26-50 6-20 14 12 52 14 26-4 62 20 38-2 66 24 48 12 64h178z"
  />
  <path class="crag" d="M0 384l84 18 46-4 66 40-14 84-44 28 10 70-40 82H0z"/>
  <path class="crag" d="M0 530l60 10 36 52-12 54-30 56H0z"/>
  <path class="crag" d="M600 372l-96 8-36 50-44 8 20 102 34 30-8 60 40 72h90z"/>
  <path class="crag" d="M600 520l-56 22-22 68 22 40 8 52h48z"/>
  <path
    class="ledge"
    d="M84 300l62 4 48 22 50 4 26 14M460 300l-44 26-50 6-20 14M0 384l84 18 46-4 66 40M0 530l60 10 36 52M600 372l-96 8-36 50-44 8M600 520l-56 22"
  />
  <Cedar x={36} y={278} height={96}/>
  <Cedar x={76} y={300} height={70}/>
  <Cedar x={222} y={332} height={44}/>
  <Cedar x={500} y={300} height={78}/>
  <Cedar x={546} y={270} height={110}/>
  <Cedar x={584} y={258} height={80}/>
}

view Cedar(x: Int, y: Int, height: Int) {
  <path
    fill="#0d1530"
    transform="translate({x} {y}) scale({F64(height) / 100.0})"
    d="M-2 4v-18h-22l14-18h-8l12-22h-6L0-100l12 46H6l12 22h-8l14 18H2V4z"
  />
}

pub view Pool() {
  <rect y="698" width="600" height="302" fill="url(#pool)"/>
  <ellipse cx="308" cy="750" rx="90" ry="80" fill="url(#mist)" opacity="0.35"/>
  for i in 0..4 {
    <ellipse class="ripple phase-{i}" cx="308" cy="706" rx="270" ry="62"/>
  }
  <path
    fill="#111c3b"
    d="M0 668q40-8 62 16 30-10 48 10 40-4 60 16-90 12-170 4zM600 664q-44-6-62 20-34-8-50 12-34 0-50 14 84 12 162 4z"
  />
  <ellipse class="mist phase-0" cx="308" cy="680" rx="230" ry="96" fill="url(#mist)"/>
  <ellipse class="mist phase-2" cx="308" cy="696" rx="120" ry="44" fill="url(#mist)"/>
  for i, drop in droplets key i {
    <circle class="droplet phase-{i % 4}" cx={drop.x} cy={drop.y} r={drop.size}/>
  }
}

pub view Bank() {
  <path fill="#070b1c" d="M0 806q70-14 140 14t170 12q80-12 150-4t140-34v206H0z"/>
  <path
    class="reeds"
    d="M40 812q-2-50-16-80M52 812q2-56 14-88M46 812q0-40 0-66M62 812q8-30 24-46M560 812q0-50 14-80M548 816q-4-44-18-66M554 814q-2-40 0-70"
  />
}
