// Places that a person can pick, to save looking up their own numbers.
import ../rules/design { Latitude }
import ../rules/local_clock { LocalClock, Longitude, SummerTime, Zone }

pub table Town | label: Str | latitude: Latitude | longitude: Longitude | zone: Zone
    | summer_time: SummerTime {
  tromso      | "Tromsø"      | 69.6  | 19.0   | 1 * 60  | :european
  fairbanks   | "Fairbanks"   | 64.8  | -147.7 | -9 * 60 | :north_american
  edinburgh   | "Edinburgh"   | 56.0  | -3.2   | 0       | :european
  calgary     | "Calgary"     | 51.0  | -114.1 | -7 * 60 | :north_american
  munich      | "Munich"      | 48.1  | 11.6   | 1 * 60  | :european
  minneapolis | "Minneapolis" | 45.0  | -93.3  | -6 * 60 | :north_american
  denver      | "Denver"      | 39.7  | -105.0 | -7 * 60 | :north_american
  austin      | "Austin"      | 30.3  | -97.7  | -6 * 60 | :north_american
  melbourne   | "Melbourne"   | -37.8 | 145.0  | 10 * 60 | :australian
  queenstown  | "Queenstown"  | -45.0 | 168.7  | 12 * 60 | :new_zealand
}

pub fn Town.clock(self) -> LocalClock {
  LocalClock { is_on: true, longitude: @longitude, zone: @zone, summer_time: @summer_time }
}

// `matching` is the town whose numbers the design has, if there's one.
pub view TownList(label: Str, matching: Town?, on.pick: Town) {
  <label>
    {label}
    <select value={matching} on.change={if value is some(town) { on.pick(town) }}>
      <option value="" disabled>"Pick a town"</option>
      for town in Town.all { <option value={town.name}>{town.label}</option> }
    </select>
  </label>
}
