// The things that a run can be built from. Sizes are in centimeters.
import json { Json }

pub table Style | label: Str {
  mesh          | "Welded mesh"
  chain_link    | "Chain link"
  solid         | "Solid board"
}

// Light cloth lets half of the sun through, so what lies under it doesn't count as shade.
pub table Cover | label: Str        | gives_shade: Bool | stops_dog: Bool {
  open          | "Open sky"        | false             | false
  light_cloth   | "50% shade cloth" | false             | false
  dense_cloth   | "90% shade cloth" | true              | false
  solid_roof    | "Solid roof"      | true              | true
}

pub table DigGuard | label: Str {
  unguarded        | "No guard"
  apron            | "Mesh apron"
  skirt            | "Buried mesh"
  pavers           | "Paving slabs"
}

// A roof is flat if its eaves are as high as its top. Otherwise its ridge runs along its length.
pub table Doghouse | label: Str     | length: Int | width: Int | eaves: Int | height: Int {
  no_house         | "No doghouse"  | 0           | 0          | 0          | 0
  sled_box         | "Sled-dog box" | 110         | 80         | 70         | 70
  gabled           | "Gabled house" | 120         | 90         | 70         | 100
  lodge            | "Large lodge"  | 150         | 110        | 85         | 120
}

pub Style is Json
pub Cover is Json
pub DigGuard is Json
pub Doghouse is Json
