// Shady Run: plan a dog run, and see whether the dog always has shade in it.
import ./model/model { Model }
import ./plan
import ./report/now { Now }
import ./report/timeline { Timeline }

view Page() {
  <main>
    <h1>"Shady Run"</h1>
    <Model design={plan.current}><Now/></Model>
    <Timeline/>
  </main>
}
