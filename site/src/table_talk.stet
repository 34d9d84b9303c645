// What the people in a game have said, and the form to say more.
import widgets/relative_time { RelativeTime }
import ../../share/talk_limits { max_remarks_each }
import ../../src/games { GameView }
import ../../src/talk { RemarkText, ShownRemark }
import ./board { Emblem }

// What's typed and not yet sent, by game id. It's kept here since the form comes and goes.
var unsent = Map<Text, Text>()

pub view TableTalk(game: GameView, remarks: [ShownRemark]) {
  // In a game that was saved before there was a limit, they may be over it.
  live left = max(0, max_remarks_each - remarks.count(remark => remark.is_mine))

  fn say(text: RemarkText) {
    id = copy game.id
    await Server.talk.say(id, text)

    // They may have begun the next one meanwhile.
    if @unsent.get(id) == text { _ = @unsent.swap_remove(id) }
  }

  <section class="card talk">
    <h2>"Table talk"</h2>
    <div class="remarks" role="log" aria-label="Table talk" tabindex="0">
      <div>
        if remarks.is_empty() {
          <p class="muted">"Nothing yet. Everyone in this game can read what you say."</p>
        }
        for remark in remarks {
          <div class="remark">
            if remark.village is some(village) {
              <Emblem number={village} name={game.seats[village].village}/>
            }
            <div>
              <small>
                <strong>{remark.author}</strong> " "
                <RelativeTime at={remark.said_at} is_past={true}/>
              </small>
              <p>{remark.text}</p>
            </div>
          </div>
        }
      </div>
    </div>
    // allow(unchecked-edit): this adds a remark, and replaces nothing.
    <form class="row" on.submit={await say(form)}>
      <div>
        <input
          name="text"
          aria-label="Message"
          placeholder="Make your case"
          value={@unsent.get(game.id) else ""}
          on.input={@unsent[game.id] = value}
          required
          autocomplete="off"
        />
      </div>
      <button>"Send"</button>
    </form>
    if @left <= 10 {
      <p class="allowance muted" role="status">
        "You have {@left.with_noun("message", "messages")} left in this game."
      </p>
    }
  </section>
}
