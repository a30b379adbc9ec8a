// Single changes that might shorten the time with no shade.
import ./design { Design }
import ./geometry { Side }
import ./hazards { is_ladder }
import ./shade { Day, is_ever_while_out, true_light }
import ./step { is_step }
import ./units

pub data Remedy { label: Text, design: Design }

// A remedy, and the minutes with no shade that it leaves.
pub data Advice { remedy: Remedy, minutes_while_out: Int, minutes_in_all: Int }

// Whether the two are the same but for their cover and the style of their panels.
spec fn is_refit_of(changed: Design, design: Design) -> Bool {
  identical(changed, Design {
    ..design,
    cover: changed.cover,
    cover_side: changed.cover_side,
    cover_reach: changed.cover_reach,
    styles: changed.styles,
  })
}

// These are roughly in order of cost. None of them adds a weak spot.
pub fn worth_trying(design: Design) -> List<Remedy> {
  // More shade is never bought with a step or a ladder over the fence, or by changing the dog or
  // its yard.
  claim every remedy in result { is_step(design) or not is_step(remedy.design) }
  claim every remedy in result {
    every side: Side {
      is_ladder(design, side) or not is_ladder(remedy.design, side)
    }
  }

  claim every remedy in result { is_refit_of(remedy.design, design) }

  known = hazards.find(design)
  remedies = cover_remedies(design) + solid_sides(design)
  remedies.filter(
    remedy => hazards.find(remedy.design)
      .all(hazard => known.any(other => hazard.is_covered_by(other)))
  )
}

fn cover_remedies(design: Design) -> List<Remedy> {
  claim every remedy in result { is_refit_of(remedy.design, design) }

  if not design.cover.gives_shade {
    return Side.all.map(side => Remedy {
      label: "Put 2 m of 90% cloth at the {side.name}",
      design: Design { ..design, cover: :dense_cloth, cover_side: side, cover_reach: 200 },
    })
  }

  var remedies = Side.all.filter(side => side != design.cover_side).map(side => Remedy {
    label: "Start the roof from the {side.name}",
    design: Design { ..design, cover_side: side },
  })

  for reach in design.cover_length() + 100
      ..=min(design.cover_length() + 200, design.full_cover_reach()) by 100 {
    remedies.push(Remedy {
      label: "Lengthen the roof to {units.meters(reach)}",
      design: Design { ..design, cover_reach: reach },
    })
  }

  remedies
}

fn solid_sides(design: Design) -> List<Remedy> {
  claim every remedy in result { is_refit_of(remedy.design, design) }

  Side.all.filter(side => design.styles.on(side) != :solid).map(side => {
    var changed = design
    changed.styles.set(side, :solid)
    Remedy { label: "Make the {side.name} side solid", design: changed }
  })
}

pub fn Remedy.tried(self) -> Advice {
  claim identical(result.remedy, self) and 0 <= result.minutes_while_out <= result.minutes_in_all
  claim (result.minutes_while_out > 0) == is_ever_while_out(@design, :exposed)
  claim (result.minutes_in_all > 0)
    == any minute in 0..=24 * 60 { true_light(@design, minute) == :exposed }

  day = Day(@design)
  Advice {
    remedy: self,
    minutes_while_out: day.exposed_minutes_while_out(),
    minutes_in_all: day.exposed_minutes(),
  }
}

// The first of those that help most, if any shortens the time with no shade while the dog is out.
pub fn best(tried: [Advice], minutes_while_out: Int) -> Advice? {
  claim (result is none) == every advice in tried { advice.minutes_while_out >= minutes_while_out }
  claim if result is some(chosen) {
    tried.has(chosen) and every advice in tried {
      chosen.minutes_while_out < advice.minutes_while_out
        or chosen.minutes_while_out == advice.minutes_while_out
          and chosen.minutes_in_all <= advice.minutes_in_all
    }
  }

  shortest = try tried.min_by(advice => (advice.minutes_while_out, advice.minutes_in_all))
  if shortest.minutes_while_out < minutes_while_out { shortest } else { none }
}
