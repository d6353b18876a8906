// What the tests of several rules share.
import ./building { Building }
import ./game { Game, Performance }
import ./pitch { BronzePitch, Pitch }
import ./requests { Request }
import ./tower { Tower }
import ./town { Person }
import ./tune { Note }

pub fn notes_at(pitches: [Pitch]) -> List<Note> { pitches.map(pitch => Note { pitch, ticks: 1 }) }

// Returns what the buildings cost.
pub fn build_up(edit tower: Tower, building: Building) -> Int {
  var spent = 0
  while tower.building != building {
    tower.move_to(tower.building.next() else panic("that building has been passed"))
    spent += tower.building.price
  }

  spent
}

// Hangs those of the bells that the building can take.
pub fn tower_with(building: Building, bells: [BronzePitch]) -> Tower {
  var tower = Tower()
  _ = build_up(edit tower, building)
  for bell in bells {
    if tower.obstacle(:cast(bell)) is none { tower.work(tower.quote(:cast(bell))) }
  }

  tower
}

pub fn rung_through(game: Game, request: Request, people: [Person]) -> Performance {
  begun = game.begin(request, people)
  begun.rung_as(begun.ringing.finished_on(game.tower.bells()))
}
