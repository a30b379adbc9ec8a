// The design that's being worked on. It's saved in the browser.
import storage
import ./rules/design { Design, Wall }
import ./rules/shade { Day }

// This has a gap in its shade and a doghouse by the fence, so that there's something to mend.
pub const example = Design {
  facing: 20,
  walls: [Wall { side: :left, gap: 60, height: 280, length: 450 }],
  gate_at: 400,
  cover: :dense_cloth,
  cover_reach: 150,
  house: :gabled,
  house_left: 400,
  house_front: 280,
}

live saved = storage.slot("design", example)

pub live current = @saved.value
pub live day = Day(@current)
