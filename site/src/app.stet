// Goats in the Branches: sixty years as the steward of an argan cooperative.
import widgets/dialog
import widgets/tabs
import widgets/tooltips
import ./assembly { Assembly }
import ./browser_save
import ./budget { Budget }
import ./chronicle { Chronicle }
import ./damage_notice { DamageNotice }
import ./draft
import ./ending { Ending }
import ./family_dialog { FamilyDialog }
import ./fortunes { Fortunes }
import ./grove_charts { GroveCharts }
import ./help { Help }
import ./moves
import ./progress { Hopes, News, Timeline }
import ./rules/harvest { Harvest }
import ./runs
import ./scene/scene { Scene }
import ./session
import ./unsaved { UnsavedNotice }

// Nothing writes to the browser's storage but adopting a budget and starting over.
claim never uses Storage.set except [browser_save.write]
claim never uses browser_save.write except [moves.adopt, moves.start_over]

// They do that only after seeing that the browser still has the save that's on the screen.
claim before browser_save.write(_) { browser_save.is_up_to_date returned true }

// A game is erased only if the player has confirmed that, even once it has ended.
claim never uses moves.start_over except [moves.ask_to_start_over]
claim before moves.start_over(_) { dialog.confirm("Start over?") returned true }

// A budget is adopted over a damaged save only if the player has confirmed that.
claim before moves.adopt(_) {
  session.damage is none or dialog.confirm("Adopt over the damaged save?") returned true
}

table Record | label: Str {
  assembly   | "Assembly"
  grove      | "Grove"
  families   | "Families"
  chronicle  | "Chronicle"
}

view Page() {
  <div class="page">
    <Masthead/>
    if session.damage is some(damage) { <DamageNotice damage={damage}/> }
    <main>
      if session.played.is_over() { <Ending/> } else { <Playing/> }
      <Records/>
    </main>
    if browser_save.warns_of_unsaved {
      <UnsavedNotice on.dismiss={browser_save.dismiss_unsaved()}/>
    }
    <FamilyDialog/>
    <dialog.ConfirmDialog/>
    <tooltips.Tooltips/>
  </div>
}

view Masthead() {
  var is_help_open = false

  <header class="masthead">
    <h1>"Goats in the Branches"</h1>
    <Hopes village={session.now}/>
    <button class="small" on.click={@is_help_open = true}>"How to play"</button>
    <button
      class="small ghost"
      disabled={session.played.years.is_empty() and session.damage is none}
      on.click={moves.ask_to_start_over(moves.new_rains())}
    >
      "Start over"
    </button>
  </header>
  if @is_help_open { <Help on.close={@is_help_open = false}/> }
}

view Playing() {
  live latest = session.played.years.last()
  live harvest = Harvest(session.now, draft.proposal, :fair)

  <div class="panel valley">
    <Scene village={session.now} harvest={@harvest} rain={@latest?.rain else :fair}/>
    <Timeline years={session.played.years}/>
    <News latest={@latest} setbacks={runs.setbacks}/>
  </div>
  <div class="panel desk"><Budget/></div>
}

// The assembly has nothing to vote on once the game is over.
view Records() {
  var chosen = Record.assembly

  live offered = Record.all.filter(record => record != :assembly or not session.played.is_over())
  live shown = if @offered.has(@chosen) { @chosen } else { Record.grove }

  <div class="panel records">
    <tabs.Tabs
      id="records"
      aria-label="Records"
      items={@offered}
      selected={@shown}
      on.select={@chosen = value}
    >
      view label(record) { {record.label} }
    </tabs.Tabs>
    <tabs.Panel id="records">
      match @shown {
        :assembly => <Assembly/>
        :grove => <GroveCharts/>
        :families => <Fortunes/>
        :chronicle => <Chronicle/>
      }
    </tabs.Panel>
  </div>
}
