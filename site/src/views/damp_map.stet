// The jar from above, with the window at the top.
import ../keeper
import ../paint/brush { Color, ramp }
import ../paint/space { jar_radius, on_plan, place_of }
import ../rules/layout { degrees_per_pane, spots }

const dry = Color(0xe6c488)
const moist = Color(0x8fc0a0)
const wet = Color(0x1f6593)

fn color_of(moisture: Int) -> Color {
  dry.toward(moist, ramp(F64(moisture), 35.0, 65.0)).toward(wet, ramp(F64(moisture), 65.0, 100.0))
}

pub view DampMap() {
  live moistures = spots.map(spot => keeper.jar.world.moisture_at(spot))

  <figure>
    <svg viewBox="-250 -300 500 550" role="img" aria-label="A map of the soil's moisture">
      <text y="-262">"window"</text>
      <g transform="rotate({keeper.jar.setting.turn * degrees_per_pane})">
        <circle class="glass" r={jar_radius + 16.0}/>
        for spot in spots {
          (place, color) = (place_of(spot), color_of(@moistures[spot]))
          <circle
            id="patch-{spot}"
            cx={place.x}
            cy={place.y}
            r="21"
            fill="rgb({color.red.round()} {color.green.round()} {color.blue.round()})"
          />
        }
        for pane, units in keeper.jar.world.beads key pane {
          place = on_plan(F64(pane * degrees_per_pane), jar_radius + 16.0)
          <circle id="beads-{pane}" class="beads" cx={place.x} cy={place.y} r={F64(units).sqrt()}/>
        }
      </g>
    </svg>
    <figcaption>
      <p>
        "Moisture runs from "
        <b>"{@moistures.min() else 0}%"</b>
        " to "
        <b>"{@moistures.max() else 0}%"</b> "."
      </p>
      <p class="hint">
        "Seen from above, sandy is dry and blue is wet. Beads gather on the coolest glass, and water the ground below."
      </p>
    </figcaption>
  </figure>
}
