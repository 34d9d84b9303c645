// Starts a game from one of the sample maps, or a class.
import router
import ../../share/samples { Sample }
import ../../share/valleys { Valley }
import ../../src/games
import ../../src/hosting { MapSource, TableCount, Title }
import ./board { Thumbnail }
import ./layout { Field, Shell }

view HostScreen() at "/host" in Shell {
  var chosen = Sample.three_farms

  fn host(title: Title) {
    id = await Server.hosting.host(title, @chosen)
    router.push("/games/{id}")
  }

  <title>"Host a game"</title>
  <main class="flow">
    <hgroup>
      <h1>"Host a game"</h1>
      <p>"You'll be its facilitator. You can change the map until you open the bargaining."</p>
    </hgroup>
    // allow(unchecked-edit): this adds a game, and replaces nothing.
    <form class="hosting" on.submit={await host(form)}>
      <Field
        label="Title"
        name="title"
        placeholder="Friday seminar"
        required
        autocomplete="off"
        autofocus
      />
      <fieldset class="maps">
        <legend>"Map to start from"</legend>
        for sample in Sample.all {
          <MapChoice
            title={sample.title}
            summary={sample.summary}
            valley={sample.valley()}
            is_chosen={@chosen == sample}
            on.choose={@chosen = sample}
          />
        }
      </fieldset>
      <div><button class="primary">"Set the table"</button></div>
    </form>
  </main>
}

view HostClassScreen() at "/host/class" in Shell {
  live all_maps = await Server.games.maps()
  live own_maps = @all_maps.filter(it => it.valley.villages.size >= 2)
  var chosen = MapSource.sample(:three_farms)

  fn host(title: Title, table_count: TableCount) {
    id = await Server.hosting.host_class(title, table_count, @chosen)
    router.push("/classes/{id}")
  }

  <title>"Host a class"</title>
  <main class="flow">
    <hgroup>
      <h1>"Host a class"</h1>
      <p>
        "Its tables play the same map, from one invitation. You'll see them all and play at none. The map can't be edited, so to draw your own, do that in a game first."
      </p>
    </hgroup>
    // allow(unchecked-edit): this adds a class, and replaces nothing.
    <form class="hosting for-class" on.submit={await host(form)}>
      <Field
        label="Title"
        name="title"
        placeholder="Economics 101"
        required
        autocomplete="off"
        autofocus
      />
      <Field
        label="Tables, from 2 to 20"
        name="table_count"
        inputmode="numeric"
        required
        autocomplete="off"
      />
      <fieldset class="maps">
        <legend>"A ready-made map"</legend>
        for sample in Sample.all if sample.valley().villages.size >= 2 {
          <MapChoice
            title={sample.title}
            summary={sample.summary}
            valley={sample.valley()}
            is_chosen={@chosen == :sample(sample)}
            on.choose={@chosen = :sample(sample)}
          />
        }
      </fieldset>
      if not @own_maps.is_empty() {
        <fieldset class="maps">
          <legend>"Or the map of one of your games"</legend>
          for listed in @own_maps {
            <MapChoice
              title={listed.title}
              summary="{listed.valley.villages.size} villages"
              valley={listed.valley}
              is_chosen={@chosen == :game(listed.game_id)}
              on.choose={@chosen = :game(listed.game_id)}
            />
          }
        </fieldset>
      }
      <div><button class="primary">"Set the tables"</button></div>
    </form>
  </main>
}

view MapChoice(title: Str, summary: Str, valley: Valley, is_chosen: Bool, on.choose) {
  <label class="card tile">
    <input
      class="sr-only"
      type="radio"
      name="map"
      aria-label={title}
      checked={is_chosen}
      on.change={on.choose()}
    />
    <Thumbnail valley={valley}/>
    <strong>{title}</strong>
    <span class="muted">{summary}</span>
  </label>
}
