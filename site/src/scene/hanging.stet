// Where each bell hangs in the picture. Positions are measured from the foot of the building.
import ../rules/building { Building }
import ../rules/pitch { Bells, Pitch, bicycle_bell }

data Beam { y: F64, hooks: Int }

// The beams run from the bottom up, and are all `width` long. A small building's bells are drawn
// larger, by `zoom`. The bicycle bell has a `perch` of its own.
data Plan { beams: List<Beam>, width: F64, zoom: F64, perch: (F64, F64) }

fn beams(rows: [(Int, Int)]) -> List<Beam> { rows.map(((y, hooks)) => Beam { y: F64(y), hooks }) }

table plan(building: Building) -> Plan {
  :bicycle  => Plan { beams: beams([(-150, 2)]), width: 76.0, zoom: 1.9, perch: (92.0, -113.0) }
  :handcart => Plan { beams: beams([(-118, 4)]), width: 132.0, zoom: 1.65, perch: (0.0, -183.0) }
  :frame    => Plan { beams: beams([(-112, 3), (-172, 4)]), width: 132.0, zoom: 1.5, perch: (0.0, -247.0) }
  :belfry   => Plan { beams: beams([(-124, 3), (-178, 4), (-222, 5)]), width: 136.0, zoom: 1.17, perch: (0.0, -306.0) }
  :tower    => Plan { beams: beams([(-112, 3), (-162, 4), (-204, 5), (-238, 6), (-264, 6)]), width: 152.0, zoom: 1.0, perch: (0.0, -311.0) }
}

pub data Hanging { key bell: Pitch, x: F64, y: F64, scale: F64 }

// The deepest bells go on the lowest beam. As with real bells, one that's an octave lower is twice
// as wide.
pub fn hangings(building: Building, bells: Bells) -> List<Hanging> {
  layout = plan(building)
  var hooks = List<(F64, F64)>()
  for beam in layout.beams {
    for hook in 0..beam.hooks {
      hooks.push((layout.width * ((F64(hook) + 0.5) / F64(beam.hooks) - 0.5), beam.y))
    }
  }

  List.filled_by(bells.size, i => {
    bell = bells[i]
    if bell == bicycle_bell {
      return Hanging { bell, x: layout.perch.0, y: layout.perch.1, scale: 1.1 }
    }

    scale = 2.3 * layout.zoom * (0.5).pow(F64(bell) / 12.0)
    Hanging { bell, x: hooks[i].0, y: hooks[i].1, scale }
  })
}

test "the heaviest bells that a building can hold all fit without touching" (building: Building) {
  bells: Bells = List.filled_by(building.hooks, i => building.deepest + i)
  hung = hangings(building, bells)
  for i in 1..hung.size {
    (left, right) = (hung[i - 1], hung[i])
    expect right.y < left.y or right.x - left.x >= 10.0 * (left.scale + right.scale)
  }
}
