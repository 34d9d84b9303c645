// The questions that a game's page and a class's both ask. Each returns whether the answer was yes.
import widgets/dialog

pub fn confirm_opening(question: Text) -> Bool {
  detail = "The map and the players can't change after this."
  await dialog.confirm(question, detail: detail, accept: "Open it")
}

pub fn confirm_ending(question: Text) -> Bool {
  detail = "Open proposals will lapse, and each village that has no deal will build alone."
  await dialog.confirm(question, detail: detail, accept: "End it", is_destructive: true)
}

// `contents` begins a sentence, and lists what goes with it.
pub fn confirm_deleting(title: Text, contents: Text) -> Bool {
  detail = "{contents} will be gone for everyone."
  await dialog.confirm("Delete {title}?", detail: detail, accept: "Delete it", is_destructive: true)
}
