// A drawing of a roof tank on its stand, with the water that's in it.
import messages
import ../../share/tank { Figures }

table Say                     | text: Literal? {
  level(left: Int, size: Int) | `{left, number} of {size, number} liters`
}

Say is translated

// The inside of the tank, in the drawing's units.
const bottom = 62
const height = 50

pub view TankGauge(figures: Figures, ...svg) {
  // This rounds up, so that only an empty tank looks empty.
  live depth = (Int(figures.water_left) * height).ceil_div(figures.tank_size)

  <svg
    class="tank"
    class.dry={@depth == 0}
    viewBox="0 0 60 74"
    role="img"
    aria-label={say(:level(figures.water_left, figures.tank_size))}
    ...
  >
    <rect class="inside" x="5" y="9" width="50" height="56" rx="7"/>
    <rect class="water" x="8" y={bottom - @depth} width="44" height={@depth} rx="4"/>
    <path d="M22 9V4h16v5M13 65v9M47 65v9M13 70h34"/>
    <path class="ribs" d="M5 23h50M5 37h50M5 51h50"/>
  </svg>
}
