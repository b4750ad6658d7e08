// The picture on a station's card, which is a landscape in two inks under the station's emblem.
import icons { Drawing, Icon }
import ../broadcast/dice { Dice }
import ../world/station { Station }

type Scenery = sea | dunes | peaks | forest | rooftops

// The inks are hues, in degrees.
data Design { sky: Int, ground: Int, scenery: Scenery, emblem: Drawing }

fn Design.new(sky: Int, ground: Int, scenery: Scenery, emblem: Drawing) -> Design {
  Design { sky, ground, scenery, emblem }
}

table design_for(call_sign: Str) -> Design {
  "MRM" => Design(200, 42, :dunes, icons.wind)
  "SKY" => Design(225, 185, :sea, icons.tower_control)
  "TMB" => Design(255, 28, :dunes, icons.tent)
  "PMR" => Design(232, 275, :peaks, icons.telescope)
  "CDL" => Design(345, 25, :peaks, icons.sun)
  "HLC" => Design(8, 205, :sea, icons.ship)
  "MSN" => Design(290, 150, :forest, icons.cloud_rain)
  "TDC" => Design(190, 220, :sea, icons.feather)
  "NJR" => Design(240, 170, :forest, icons.moon_star)
  "MER" => Design(358, 210, :rooftops, icons.clock)
  "KRF" => Design(16, 178, :sea, icons.sailboat)
  "MTH" => Design(272, 38, :peaks, icons.lamp)
  "TSR" => Design(352, 228, :peaks, icons.origami)
  "BYU" => Design(262, 95, :forest, icons.music)
  "PTL" => Design(215, 192, :peaks, icons.snowflake)
  "MLT" => Design(212, 200, :rooftops, icons.amphora)
  "SXW" => Design(228, 14, :dunes, icons.bell)
  "AUR" => Design(162, 240, :peaks, icons.sparkles)
  "AND" => Design(205, 18, :rooftops, icons.bird)
  "FRG" => Design(332, 172, :sea, icons.tree_palm)
  else  => Design(220, 40, :dunes, icons.radio_tower)
}

// One stretch of a skyline, 30 units wide, that ends as high as it began.
fn stretch(scenery: Scenery, number: Int, dice: Dice) -> Text {
  (tall, lean) = (8 + dice.below(14), 10 + dice.at(1).below(10))
  match scenery {
    :sea => "q15 12 30 0"
    :dunes => if number % 4 == 0 {
      "q60 {if number % 8 == 0 { -22 } else { 22 }} 120 0"
    } else {
      ""
    }
    :peaks => if number % 2 == 0 {
      "l{2 * lean} -{tall + 3} {60 - 2 * lean} {tall + 3}"
    } else {
      ""
    }
    :forest => "l7 -{tall} 7 {tall} 8 -{lean} 8 {lean}"
    :rooftops => "v-{tall / 2}l{lean / 2} -6 {lean / 2} 6v{tall / 2}h{30 - lean / 2 * 2}"
  }
}

fn skyline(scenery: Scenery, top: Int, dice: Dice) -> Text {
  stretches = List.filled_by(14, number => stretch(scenery, number, dice.at(number)))
  "M-{dice.below(100)} 140V{top}{stretches.join("")}V140z"
}

pub view CardArt(station: Station) {
  live design = design_for(station.call_sign)

  <svg viewBox="0 0 300 130" aria-hidden="true">
    <rect width="300" height="130" fill="hsl({@design.sky} 44% 24%)"/>
    for ring in 0..6 {
      <circle
        cx="238"
        cy="48"
        r={170 - 25 * ring}
        fill="hsl({@design.sky + 3 * ring} 44% {28 + 5 * ring}%)"
      />
    }
    <circle cx="238" cy="48" r="29" fill="#f8efd8"/>
    <g style.color="hsl({@design.sky} 44% 24%)">
      <Icon name={@design.emblem} x="219" y="29" width="38" height="38" stroke-width="1.4"/>
    </g>
    for layer in 0..3 {
      <path
        d={skyline(@design.scenery, 103 + 11 * layer, Dice(station.khz).at(layer))}
        fill="hsl({@design.ground} 38% {62 - 21 * layer}%)"
      />
    }
  </svg>
}
