// The rules, with a valley to try them on. Visitors can open it too.
import ../../share/groups
import ../../share/samples { Sample }
import ../../share/survey { Survey }
import ./composer { Composer, Offer }
import ./deal_map { DealMap }
import ./layout { Brand, Layout }

view LearnScreen() at "/how-to-play" in Layout {
  var sample = Sample.three_farms

  <title>"How to play"</title>
  <div class="shell">
    <header><Brand/><a class="button end" href="/">"Go to your games"</a></header>
    <main class="game">
      <header><h1>"How to play"</h1></header>
      <ol class="steps">
        <li>
          <strong>"Your village needs water."</strong>
          "A pipe from the spring is priced by the square. Villages that share pipes pay for them only once."
        </li>
        <li>
          <strong>"Propose a partnership."</strong>
          "Choose the villages and split the bill. If a smaller group would pay less alone, everyone can see that."
        </li>
        <li>
          <strong>"Strike one deal."</strong>
          "It binds when every village in it has accepted. If you end with no deal, you build alone. Pay as little as you can."
        </li>
      </ol>
      <header>
        <h2>"Try it: is there a split that nobody would leave?"</h2>
        <select class="end" aria-label="Map" value={edit @sample}>
          for choice in Sample.all if not choice.valley().villages.is_empty() {
            <option value={choice.name}>{choice.title}</option>
          }
        </select>
      </header>
      <Practice key={@sample} sample={@sample}/>
    </main>
  </div>
}

view Practice(sample: Sample) {
  live survey = Survey(sample.valley())
  var offer = Offer.suggested(@survey, sample.valley().everyone(), :by_own_price)

  <div class="table">
    <DealMap
      survey={@survey}
      picture={@offer.picture(@survey, [])}
      on.press={@offer = @offer.toggled(@survey, value)}
    />
    <div class="panel">
      <Composer survey={@survey} offer={edit @offer} taken={groups.nobody}></Composer>
    </div>
  </div>
}
