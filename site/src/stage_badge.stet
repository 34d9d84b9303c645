// How far a game has got.
import ../../src/game { Stage }

pub view StageBadge(stage: Stage) {
  match stage {
    :setting_up => <span class="badge">"Setting up"</span>
    :bargaining => <span class="badge primary">"Bargaining"</span>
    :finished => <span class="badge success">"Finished"</span>
    :not_played => <span class="badge">"Not played"</span>
  }
}
