// What the people in a game have said, and the form to say more.
import widgets/relative_time { RelativeTime }
import ../../src/games { GameView }
import ../../src/talk { ShownRemark }
import ./board { Emblem }

pub view TableTalk(game: GameView, remarks: [ShownRemark]) {
  <section class="card talk">
    <h2>"Table talk"</h2>
    <div class="remarks" role="log" aria-label="Table talk" tabindex="0">
      <div>
        if remarks.is_empty() {
          <p class="muted">"Nothing yet. Everyone in this game can read what you say."</p>
        }
        for remark in remarks {
          <div class="remark">
            if remark.village is some(village) {
              <Emblem number={village} name={game.seats[village].village}/>
            }
            <div>
              <small>
                <strong>{remark.author}</strong> " "
                <RelativeTime at={remark.said_at} is_past={true}/>
              </small>
              <p>{remark.text}</p>
            </div>
          </div>
        }
      </div>
    </div>
    // allow(unchecked-edit): this adds a remark, and replaces nothing.
    <form
      class="row"
      on.submit={
        await Server.talk.say(game.id, form)
        form.reset()
      }
    >
      <div>
        <input
          name="text"
          aria-label="Message"
          placeholder="Make your case"
          required
          autocomplete="off"
        />
      </div>
      <button>"Send"</button>
    </form>
  </section>
}
