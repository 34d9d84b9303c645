// Starts a game from one of the sample maps.
import router
import ../../share/samples { Sample }
import ../../src/hosting { Title }
import ./board { Thumbnail }
import ./layout { Field, Shell }

view HostScreen() at "/host" in Shell {
  var chosen = Sample.three_farms

  fn host(title: Title) {
    id = await Server.hosting.host(title, @chosen)
    router.push("/games/{id}")
  }

  <title>"Host a game"</title>
  <main class="flow">
    <hgroup>
      <h1>"Host a game"</h1>
      <p>"You'll be its facilitator. You can change the map until you open the bargaining."</p>
    </hgroup>
    // allow(unchecked-edit): this adds a game, and replaces nothing.
    <form class="hosting" on.submit={await host(form)}>
      <Field
        label="Title"
        name="title"
        placeholder="Friday seminar"
        required
        autocomplete="off"
        autofocus
      />
      <fieldset class="maps">
        <legend>"Map to start from"</legend>
        for sample in Sample.all {
          <label class="card tile">
            <input
              class="sr-only"
              type="radio"
              name="map"
              aria-label={sample.title}
              checked={@chosen == sample}
              on.change={@chosen = sample}
            />
            <Thumbnail valley={sample.valley()}/>
            <strong>{sample.title}</strong>
            <span class="muted">{sample.summary}</span>
          </label>
        }
      </fieldset>
      <div><button class="primary">"Set the table"</button></div>
    </form>
  </main>
}
