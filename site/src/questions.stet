// The questions that are asked before something is removed. Each closes when its subject goes.
import widgets/dialog
import ./design { Design }
import ./draft
import ./yours { Listing }

type Question = discard_draft | delete_level(Listing)

pub fn ask_to_delete(design: Design) { ask(:delete_level(yours.listing_of(design))) }
pub fn ask_to_discard() { @is_discard_pressed = true }

// If a link closes a question that a button began, the dialog leaves a notice that the page has
// changed. Discard has no such notice, so a task begins it.
var is_discard_pressed = false

task begin_discard {
  run while @is_discard_pressed

  ask(:discard_draft)
  @is_discard_pressed = false
}

var asked: Question? = none

action ask(question: Question) {
  skip if running

  @asked = question
  match question {
    :discard_draft => await offer_to_discard()
    :delete_level(listing) => await offer_to_delete(listing)
  }
}

// Stopping the action closes its dialog.
task withdraw {
  run while ask.running and @asked is some(question) and not stands(question)

  ask.stop()
}

// Another tab may have saved or discarded the draft, or renamed or deleted the level.
fn stands(question: Question) -> Bool {
  match question {
    :discard_draft => not draft.has_ended
    :delete_level(listing) => yours.is_unchanged(listing)
  }
}

// A yes may come before this tab has heard that the subject is gone, so each of these looks again.
fn offer_to_discard() {
  is_sure = await dialog.confirm("Discard this draft?", accept: "Discard", is_destructive: true)
  draft.read_again()
  if is_sure and not draft.has_ended { draft.discard() }
}

fn offer_to_delete(listing: Listing) {
  is_sure = await dialog.confirm(
    "Delete “{listing.name}”?",
    detail: "Its best result and its attempt go with it.",
    accept: "Delete",
    is_destructive: true,
  )
  if is_sure and yours.is_unchanged_in_storage(listing) { yours.delete(listing.layout) }
}
