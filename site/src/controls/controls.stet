// All the choices, a tab at a time.
import widgets/tabs
import ../plan
import ./enclosure { Enclosure }
import ./measures { Measures }
import ./shelter { Shelter }
import ./timing { Timing }
import ./yard { Yard }

table Topic | label: Str {
  yard      | "Yard"
  fence     | "Fence"
  shelter   | "Shelter"
  dog       | "Dog"
  clock     | "Clock"
}

var topic = Topic.yard

// This takes away any slider that's being dragged, which then can't be let go.
fn show(chosen: Topic) {
  plan.discard()
  @topic = chosen
}

pub fn show_clock() {
  show(:clock)
  Window.focus("use-clock")
}

pub view Controls() {
  <aside class="sheet controls" aria-label="Design">
    <tabs.Tabs
      id="topics"
      aria-label="Topics"
      items={Topic.all}
      selected={@topic}
      on.select={show(value)}
    >
      view label(item) { {item.label} }
    </tabs.Tabs>
    <tabs.Panel id="topics">
      match @topic {
        :yard => <Yard/>
        :fence => <Enclosure/>
        :shelter => <Shelter/>
        :dog => <Measures/>
        :clock => <Timing/>
      }
    </tabs.Panel>
  </aside>
}
