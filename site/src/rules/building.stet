// What the bells hang from. Each building has more hooks than the last, and bears deeper bells.
import json { Json }
import ./pitch { BronzePitch }

// The bicycle bell doesn't need a hook.
pub table Building | title: Str     | hooks: Int | deepest: BronzePitch | price: Int {
  bicycle          | "bicycle"      | 2          | 19                   | 0
  handcart         | "handcart"     | 4          | 15                   | 200
  frame            | "timber frame" | 7          | 10                   | 900
  belfry           | "brick belfry" | 12         | 5                    | 2500
  tower            | "great tower"  | 24         | 0                    | 6000
}

pub Building is Json

pub fn Building.next(self) -> Building? {
  // None is skipped, and the player can go on building until every bell can be hung.
  claim if result is some(next) {
    Int(next) == Int(self) + 1
  } else {
    @hooks == 24 and @deepest == 0
  }

  Building.all.get(Int(self) + 1)
}

// The smallest building that can bear this bell.
pub fn needed_for(pitch: BronzePitch) -> Building {
  Building.all.first_where(building => building.deepest <= pitch)
    else panic("the last building bears every bell")
}

expect [19, 18, 5, 4].map(pitch => needed_for(pitch)) == [:bicycle, :handcart, :belfry, :tower]
expect Building.bicycle.next() == :handcart and Building.tower.next() is none
