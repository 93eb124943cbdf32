import widgets/tooltips
import ./assembly { Assembly }
import ./budget { Budget }
import ./progress { Hopes, News, Timeline }
import ./scene/scene { Scene }
import ./session

view Page() {
  <div class="page">
    <header class="masthead">
      <h1>"Goats in the Branches"</h1>
      <Hopes village={session.now}/>
    </header>
    <main>
      <div class="panel valley">
        <Scene
          village={session.now}
          plan={session.proposal}
          rain={session.played.years.last()?.rain else :fair}
        />
        <Timeline years={session.played.years}/>
        <News latest={session.played.years.last()}/>
      </div>
      <div class="panel desk">
        if not session.played.is_over() { <Budget/> }
      </div>
      <div class="panel records"><Assembly/></div>
    </main>
    <tooltips.Tooltips/>
  </div>
}
