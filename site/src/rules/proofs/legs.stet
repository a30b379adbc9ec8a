// Why a doghouse's legs matter to the shade only by moving its shadow.
part of shade

// Legs leave the dog the same ground. Those that are kept for no doghouse change no check.
pub proof fn legs_change_only_a_shadow(design: Design, minute: Int) {
  require 0 <= minute <= minutes_in_day
  claim Ground(design) == Ground(without_legs(design))
  claim has_legs(design) or true_light(design, minute) == true_light(without_legs(design), minute)

  if has_legs(design) { return }
  spec (plain, sun) = (without_legs(design), Sun(design, minute))
  prove identical(sun, Sun(plain, minute))
  prove identical(shadows.solids(plain), shadows.solids(design))
  prove every found: Bed {
    is_bed_in(plain, sun, found) == is_bed_in(design, sun, found)
  }
}
