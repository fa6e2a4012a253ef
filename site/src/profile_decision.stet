// Stops a decision on a profile that someone else has changed while it was on the screen.
//
// `calls.deciding_on` won't do for a value that has a photo. It goes by whether a change comes with
// the answer to a save, and a photo is saved in the background. So the person's own photo usually
// comes before its answer, and someone else's change may come with it.
import calls { CallError, Seen }
import ../../share/profile { Details }

const changed = "changed_elsewhere"

// This changes with whatever should stop a press, and never with the person's own photo.
pub data Revision {
  by_others: Text?,        // the record's `others_revision`
  words: Details? = none,  // given if new ones should count, whoever wrote them
}

pub helper profile_decision<T: Owned + Copy + Equal>(
  shown: T,
  revision: Revision,
  is_offered: Bool,
) {
  var last_shown = shown
  var last_revision = revision
  var was_offered = is_offered
  var is_stopped = false

  // No change counts until there has been a button to press, since the one that brings a button has
  // been noticed.
  task watch {
    restart on shown, revision, is_offered

    is_changed_elsewhere = shown != @last_shown and revision != @last_revision
    if @was_offered and is_changed_elsewhere { @is_stopped = true }
    @last_shown = shown
    @last_revision = revision
    if is_offered { @was_offered = true }
  }

  // The server still refuses a change that the page hasn't had. Either way, a second press works.
  pub fn decide(send: fn(Seen<T>) fails CallError) {
    if @is_stopped {
      @is_stopped = false
      fail calls.invalid(
        "That wasn't saved, because this has changed since you opened it. Please check it and try again."
      ).with_code(changed)
    }

    // allow(unchecked-edit): `watch` has looked for a change that a refresh brought.
    await send(Seen.of(shown)) catch error {
      if error.code == changed {
        await next_draw()  // so that `watch` has had the change that the refusal was about
        @is_stopped = false
      }

      fail error
    }
  }
}
