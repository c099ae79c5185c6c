// Our made-up boat: her sails and her crew.
import ../rules/boat { Boat, SailName }

pub table Sail | code: Str | title: Str {
  j1           | "J1"      | "Light jib"
  j2           | "J2"      | "Working jib"
  j3           | "J3"      | "Heavy jib"
  c0           | "C0"      | "Code zero"
  a3           | "A3"      | "Reaching kite"
  a2           | "A2"      | "Running kite"
  a5           | "A5"      | "Heavy kite"
}

// Each watch is known by its leader.
pub table Watch | leader: Str {
  ines          | "Ines"
  tomas         | "Tomas"
  mere          | "Mere"
}

pub const names = Boat {
  sail_names: Sail.all.map(sail => SailName {
    code: sail.code,
    title: sail.title,
    color: sail.name,
  }),
  watch_names: Watch.all.map(watch => "{watch.leader}"),
}

pub fn Sail.number(self) -> boat.Sail { boat.Sail(Int(self)) }
pub fn Watch.number(self) -> boat.Watch { boat.Watch(Int(self)) }
