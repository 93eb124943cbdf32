// One household up close: how it weighs the draft, and how it has fared.
import fields
import icons { Icon }
import extra/data_table { column }
import widgets/dialog
import ./chart { Trend }
import ./draft
import ./portrait { Portrait }
import ./reasons { speech }
import ./rules/family { Family, Worry }
import ./rules/outlook { Concern }
import ./rules/vote { Ballot }
import ./session
import ./words { dirhams, number, signed }

var opened: Family? = none

pub fn open(family: Family) { @opened = family }

pub view FamilyDialog() {
  if @opened is some(family) {
    <dialog.Dialog
      class="family"
      aria-label="The {family.surname} family"
      on.close={@opened = none}
    >
      <Particulars family={family}/>
    </dialog.Dialog>
  }
}

view Particulars(family: Family) {
  live index = Int(family)
  live ballot = draft.ballots[@index]
  live home = session.now.households[@index]

  <header>
    <div class="face">
      <Portrait family={family} year={session.now.year} is_yes={@ballot.is_yes()}/>
    </div>
    <div>
      <h2>{words.full_name(family, session.now.year)}</h2>
      <p class="belongings">
        "{family.mouths} to feed · {family.hands} at the presses · "
        "{@home.goats.with_noun("goat", "goats")} · {words.savings(@home.savings)}"
      </p>
    </div>
    <button class="icon ghost" aria-label="Close" on.click={@opened = none}>
      <Icon name={icons.x}/>
    </button>
  </header>
  <div class="halves">
    if not session.played.is_over() { <Weighing ballot={@ballot}/> }
    <div>
      <Trend
        title="Fortune in savings and goats"
        actual={session.history.map(village => village.households[@index].fortune())}
        unchanged={session.unchanged_history.map(village => village.households[@index].fortune())}
      />
      if session.played.years.last() is some(year) {
        account = year.accounts[@index]
        <p class="note account">
          "Last year they got {dirhams(account.herd)} from goats, {dirhams(account.wages)} in wages"
          if account.pledges > 0 { ", {dirhams(account.pledges)} on pledges" }
          " and {dirhams(account.dividend)} as dividend, and lived on {dirhams(account.living)}."
        </p>
      }
    </div>
  </div>
}

data OutlookRow { concern: Text, standing: Int, proposed: Int, change: Int }
OutlookRow is fields.Fields

fn outlook_rows(ballot: Ballot) -> List<OutlookRow> {
  (standing, proposed) = (ballot.standing, ballot.proposed)
  parts = Concern.all.map(concern => OutlookRow {
    concern: concern.label,
    standing: standing.of(concern),
    proposed: proposed.of(concern),
    change: ballot.change(concern),
  })

  parts + [
    OutlookRow {
      concern: "Whole outlook",
      standing: standing.total(),
      proposed: proposed.total(),
      change: ballot.gain(),
    },
  ]
}

fn what_counts_double(worry: Worry) -> Text {
  rows = Concern.all.filter(concern => concern.worry == worry).map(concern => "“{concern.label}”")
  if rows is [row] { return "{row} counts double, since that's their worry." }
  "{rows.join(" and ")} count double, since {worry.label} is their worry."
}

view Weighing(ballot: Ballot) {
  live worry = ballot.household.worry(session.now.year)
  live columns = [
    column("concern", "Worth in dirhams", sortable: false, cell_class: "wrap"),
    column("standing", "Last plan", sortable: false),
    column("proposed", "Yours", sortable: false),
    column("change", "Change", sortable: false),
  ]
  live table = data_table.table(outlook_rows(ballot), row => row.concern, @columns)

  <div class="weighing">
    <h3>
      if ballot.is_yes() { "Yes: " } else { "No: " } <q>{speech(ballot, session.now.year)}</q>
    </h3>
    <data_table.Table table={@table} label="Outlook" cards={false}>
      view cell(row, field) {
        match field {
          "concern" => "{row.concern}"
          "standing" => "{number(row.standing)}"
          "proposed" => "{number(row.proposed)}"
          else => <strong class.success={row.change > 0} class.danger={row.change < 0}>
            {signed(row.change)}
          </strong>
        }
      }
    </data_table.Table>
    <p class="note">
      "{what_counts_double(@worry)} "
      "With their savings, they count future work, trees and the chest at {ballot.household.patience()}%."
    </p>
  </div>
}
