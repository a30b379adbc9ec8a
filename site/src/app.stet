// Shady Run: plan a dog run, and see whether the dog always has shade in it.
import ./model/model { Model }
import ./rules/design { Design }

view Page() {
  <main>
    <h1>"Shady Run"</h1>
    <Model design={Design { cover: :dense_cloth }}/>
  </main>
}
