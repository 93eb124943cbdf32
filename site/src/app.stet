import widgets/tabs
import widgets/tooltips
import ./assembly { Assembly }
import ./budget { Budget }
import ./chronicle { Chronicle }
import ./family_dialog { FamilyDialog }
import ./fortunes { Fortunes }
import ./grove_charts { GroveCharts }
import ./progress { Hopes, News, Timeline }
import ./scene/scene { Scene }
import ./session

table Record | label: Str {
  assembly   | "Assembly"
  grove      | "Grove"
  families   | "Families"
  chronicle  | "Chronicle"
}

view Page() {
  <div class="page">
    <header class="masthead">
      <h1>"Goats in the Branches"</h1>
      <Hopes village={session.now}/>
    </header>
    <main>
      <div class="panel valley">
        <Scene
          village={session.now}
          plan={session.proposal}
          rain={session.played.years.last()?.rain else :fair}
        />
        <Timeline years={session.played.years}/>
        <News latest={session.played.years.last()}/>
      </div>
      <div class="panel desk">
        if not session.played.is_over() { <Budget/> }
      </div>
      <Records/>
    </main>
    <FamilyDialog/>
    <tooltips.Tooltips/>
  </div>
}

view Records() {
  var shown = Record.assembly

  <div class="panel records">
    <tabs.Tabs
      id="records"
      aria-label="Records"
      items={Record.all}
      selected={@shown}
      on.select={@shown = value}
    >
      view label(record) { {record.label} }
    </tabs.Tabs>
    <tabs.Panel id="records">
      match @shown {
        :assembly => <Assembly/>
        :grove => <GroveCharts/>
        :families => <Fortunes/>
        :chronicle => <Chronicle/>
      }
    </tabs.Panel>
  </div>
}
