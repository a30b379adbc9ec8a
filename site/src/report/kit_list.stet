// What to buy.
import browser
import icons { Icon }
import extra/data_table { Query }
import ../plan
import ../rules/handout
import ../rules/shopping
import ../rules/units
import ./layout { Layout }

// A page of the table holds more lines than any kit has.
const whole_list = Query { page_size: 100 }

fn save_handout() {
  Files.download(File([handout.text(plan.current)], "shady-run.txt"))
}

pub view KitList() {
  live columns = [
    data_table.column("item", "Item", sortable: false, cell_class: "wrap"),
    data_table.column("size", "Size", sortable: false),
    data_table.column("count", "How many", sortable: false, numeric: true),
  ]
  live table = data_table.table(
    shopping.list(plan.current),
    line => "{line.item} {line.size}",
    @columns,
    whole_list,
  )

  <section class="sheet kit" aria-label="Kit list">
    <header>
      <h2>"Kit list"</h2>
      <button class="small" on.click={save_handout()}>
        <Icon name={icons.download}/>"Download"
      </button>
    </header>
    <p class="note">
      "The panels and the gate close {units.meters(plan.current.outline().perimeter())} of fence with nothing to cut. "
      "Sizes are from post center to post center. Have a builder check the footings and the roof for wind and snow."
    </p>
    for note in shopping.notes(plan.current) {
      <p class="left-out"><Icon name={icons.info}/>{note}</p>
    }
    <div class="parts">
      <data_table.Table table={@table} label="Kit" cards={false}/>
      <figure>
        <Layout design={plan.current}/>
        <figcaption class="note">
          "Panel widths in meters. Each dot is a post, and the filled ones are the corners."
        </figcaption>
      </figure>
    </div>
  </section>
}
