// What the invitations to a game and to a class have in common.
import browser { window }
import icons { Icon }
import page { Clipboard }
import widgets/dialog
import widgets/toasts
import ../../share/valleys { Valley }
import ./board { Board, Legend, Places }

// What the facilitator hands out. `path` is where its link leads.
pub view InvitationCard(code: Text, path: Text, on.replace) {
  fn copy_link() {
    if await Clipboard.write("{window.origin}{path}") {
      toasts.show("The link is ready to paste.", kind: :success)
    } else {
      toasts.show("The link couldn't be copied. Give your players the code instead.", kind: :error)
    }
  }

  fn replace_code() {
    detail = "The old link and code will stop working. Players who have joined keep their seats."
    if await dialog.confirm("Replace the invitation?", detail: detail, accept: "Replace it") {
      await on.replace()
    }
  }

  <section class="card">
    <h2>"Invite your players"</h2>
    <div class="row">
      <span class="code">{code}</span>
      <button class="end" on.click={await copy_link()}>
        <Icon name={icons.link}/>"Copy the link"
      </button>
      <button class="ghost" on.click={await replace_code()}>"Replace"</button>
    </div>
  </section>
}

// `children` go at its end.
pub view InvitationHeading(title: Text, facilitator: Text, children: view()) {
  <header>
    <h1>{title}</h1>
    <span class="muted">"{facilitator} invites you to play"</span>
    children()
  </header>
}

// `children` go in the panel beside it.
pub view InvitationMap(valley: Valley, children: view()) {
  <div class="table">
    <figure>
      <Board ground={valley.ground} role="img" aria-label="The map">
        <Places valley={valley}/>
      </Board>
      <figcaption><Legend/></figcaption>
    </figure>
    <div class="panel">children()</div>
  </div>
}
