// All the choices, a tab at a time.
import widgets/tabs
import ./enclosure { Enclosure }
import ./measures { Measures }
import ./shelter { Shelter }
import ./timing { Timing }
import ./yard { Yard }

table Topic | label: Str {
  yard      | "Yard"
  fence     | "Fence"
  shelter   | "Shelter"
  dog       | "Dog"
  clock     | "Clock"
}

pub view Controls() {
  var topic = Topic.yard

  <aside class="sheet controls" aria-label="Design">
    <tabs.Tabs
      id="topics"
      aria-label="Topics"
      items={Topic.all}
      selected={@topic}
      on.select={@topic = value}
    >
      view label(topic) { {topic.label} }
    </tabs.Tabs>
    <tabs.Panel id="topics">
      match @topic {
        :yard => <Yard/>
        :fence => <Enclosure/>
        :shelter => <Shelter/>
        :dog => <Measures/>
        :clock => <Timing/>
      }
    </tabs.Panel>
  </aside>
}
