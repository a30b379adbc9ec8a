import test_tabs { css }
import ../helpers { open_with }
import ../rules/samples { on_equator }

with test_tabs

const covered_on_left = Design { ..on_equator, cover: :dense_cloth }

test "the dog lies in the middle of the shade, and sits up when there's none" {
  tab = open_with(covered_on_left)
  tab.type("Sun time", "900")
  expect tab.texts(css(".now p"))
    == ["15:00 sun time", "Shade for a 1.1 × 0.7 m dog", "Sun 45° high, in the west"]

  // The shadow goes from 180 to 380 cm, and from 150 to 350 at the dog's height.
  bed = ["x", "y", "width", "height"].map(name => tab.attribute(css(".bed"), name) else "")
  expect bed == ["210", "161", "110", "70"]
  expect tab.attribute(css(".trail"), "points") == "150,20 265,196"
  expect tab.count(css(".dog.lying")) == 1

  tab.type("Sun time", "480")
  expect tab.texts(css(".now p"))
    == ["8:00 sun time", "No shade to lie in", "Sun 30° high, in the east"]
  expect tab.count(css(".bed")) == 0 and tab.count(css(".dog.lying")) == 0

  tab.type("Sun time", "60")
  expect tab.texts(css(".now p")) == ["1:00 sun time", "The sun is down"]
}
