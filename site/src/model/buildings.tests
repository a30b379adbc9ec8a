import test_tabs { BrowserTab, css }
import ../helpers { find_house, open_with, saved_design, stage }
import ../rules/samples { boarded }
import ./camera { Camera }

with test_tabs

const lens = Lens(Camera {}, boarded)

// The points of an upright face that looks to the front, as the model first shows it.
fn face_at(left: Int, right: Int, y: Int, bottom: Int, top: Int) -> Text {
  corners = [(left, bottom), (right, bottom), (right, top), (left, top)]
  lens.points(corners.map(((x, z)) => raised(Point { x, y }, z)))
}

fn drawn(tab: BrowserTab, selector: Str) -> Text {
  tab.attribute(css(selector), "points") else panic("it's a polygon")
}

fn leg_faces(tab: BrowserTab) -> List<Text> {
  List.filled_by(
    tab.count(css(".leg")),
    i => drawn(tab, ".leg:nth-of-type({i + 1}) .face:first-of-type"),
  )
}

test "the whole doghouse is drawn on top of its legs, or on the ground if it has none" {
  for leg_length in [0, 10, 20, 30] {
    tab = open_with(Design { ..boarded, leg_length })
    legs = [(250, 160), (360, 160), (360, 240), (250, 240)].map(
      ((x, y)) => face_at(x, x + 10, y, 0, leg_length)
    )
    expect leg_faces(tab) == if leg_length == 0 { [] } else { legs }
    expect drawn(tab, ".doghouse > .face:first-of-type")
      == face_at(250, 370, 160, leg_length, leg_length + 70)
    slope = [(250, 160, 70), (370, 160, 70), (370, 205, 100), (250, 205, 100)]
    expect drawn(tab, ".doghouse > .roof:last-of-type")
      == lens.points(slope.map(((x, y, z)) => raised(Point { x, y }, leg_length + z)))
    expect (tab.attribute(css(".door"), "d") else "").starts_with("M26 {leg_length + 6}v")
    tab.close()
  }
}

test "the legs stay under the corners of a doghouse that's turned and dragged" {
  tab = open_with(Design { ..boarded, leg_length: 20 })
  kit = tab.texts(css(".kit tbody tr"))
  tab.click("Shelter")
  tab.click("Turn it a quarter round")
  (x, y, scale) = find_house(tab)
  tab.point_at(stage, x, y)
  tab.pointer_down()
  tab.point_at(stage, x + 10.0 * scale, y)
  tab.pointer_up()
  tab.click("From above")

  expect saved_design(tab)
    == Design { ..boarded, leg_length: 20, is_house_turned: true, house_left: 260 }
  expect leg_faces(tab) == [(260, 160), (340, 160), (340, 270), (260, 270)].map(
    ((left, front)) => face_at(left, left + 10, front, 0, 20)
  )
  expect tab.texts(css(".kit tbody tr")) == kit
}

test "the leap starts from the roof, as high as its legs put it" {
  tab = open_with(Design { ..boarded, leg_length: 30, house_left: 0 })
  start = lens.points([raised(Point { x: 60, y: 205 }, 130)])
  expect (tab.attribute(css(".arc"), "d") else "").starts_with("M{start}C")
}
