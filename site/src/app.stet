import widgets/tabs
import widgets/tooltips
import ./assembly { Assembly }
import ./budget { Budget }
import ./chronicle { Chronicle }
import ./ending { Ending }
import ./family_dialog { FamilyDialog }
import ./fortunes { Fortunes }
import ./grove_charts { GroveCharts }
import ./progress { Hopes, News, Timeline }
import ./scene/scene { Scene }
import ./session

table Record | label: Str {
  assembly   | "Assembly"
  grove      | "Grove"
  families   | "Families"
  chronicle  | "Chronicle"
}

view Page() {
  <div class="page">
    <header class="masthead">
      <h1>"Goats in the Branches"</h1>
      <Hopes village={session.now}/>
    </header>
    <main>
      if session.played.is_over() { <Ending/> } else { <Playing/> }
      <Records/>
    </main>
    <FamilyDialog/>
    <tooltips.Tooltips/>
  </div>
}

view Playing() {
  live latest = session.played.years.last()

  <div class="panel valley">
    <Scene village={session.now} plan={session.proposal} rain={@latest?.rain else :fair}/>
    <Timeline years={session.played.years}/>
    <News latest={@latest}/>
  </div>
  <div class="panel desk"><Budget/></div>
}

// The assembly has nothing to vote on once the game is over.
view Records() {
  var chosen = Record.assembly

  live offered = Record.all.filter(record => record != :assembly or not session.played.is_over())
  live shown = if @offered.has(@chosen) { @chosen } else { Record.grove }

  <div class="panel records">
    <tabs.Tabs
      id="records"
      aria-label="Records"
      items={@offered}
      selected={@shown}
      on.select={@chosen = value}
    >
      view label(record) { {record.label} }
    </tabs.Tabs>
    <tabs.Panel id="records">
      match @shown {
        :assembly => <Assembly/>
        :grove => <GroveCharts/>
        :families => <Fortunes/>
        :chronicle => <Chronicle/>
      }
    </tabs.Panel>
  </div>
}
