// The boat: her sails and her crew.

pub table Sail | code: Str | title: Str {
  j1           | "J1"      | "Light jib"
  j2           | "J2"      | "Working jib"
  j3           | "J3"      | "Heavy jib"
  c0           | "C0"      | "Code zero"
  a3           | "A3"      | "Reaching kite"
  a2           | "A2"      | "Running kite"
  a5           | "A5"      | "Heavy kite"
}

// Each watch is known by its leader.
pub table Watch | leader: Str {
  ines          | "Ines"
  tomas         | "Tomas"
  mere          | "Mere"
}
