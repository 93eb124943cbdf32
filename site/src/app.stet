import ./rules/plan
import ./rules/village
import ./scene/scene { Scene }

view Page() {
  <main>
    <h1>"Goats in the Branches"</h1>
    <Scene village={village.founding()} plan={plan.old_ways} rain={:fair}/>
  </main>
}
