// Stops a decision on a profile that someone else has changed while it was on the screen.
//
// `calls.deciding_on` won't do for a value that has a photo. It goes by whether a change comes with
// the answer to a save, and a photo is saved in the background. So the person's own photo usually
// comes before its answer, and someone else's change may come with it.
import calls { CallError, Seen }

const changed = "changed_elsewhere"

// A change to `shown` is someone else's if `revision` changes with it. None counts until there has
// been a button to press, since the change that brings one has been noticed.
pub helper profile_decision<T: Owned + Copy + Equal, R: Owned + Copy + Equal>(
  shown: T,
  revision: R,
  is_offered: Bool,
) {
  var last = (shown, revision)
  var was_offered = is_offered
  var is_stopped = false

  task watch {
    restart on shown, revision, is_offered

    if @was_offered and shown != @last.0 and revision != @last.1 { @is_stopped = true }
    @last = (shown, revision)
    if is_offered { @was_offered = true }
  }

  // The server still refuses a change that the page hasn't had. Either way, a second press works.
  pub fn decide(send: fn(Seen<T>) fails CallError) {
    if @is_stopped {
      @is_stopped = false
      fail calls.invalid(
        "That wasn't saved, because this has changed since you opened it. Please check it and try again."
      ).with_code(changed)
    }

    // allow(unchecked-edit): `watch` has looked for a change that a refresh brought.
    await send(Seen.of(shown)) catch error {
      if error.code == changed {
        await next_draw()  // so that `watch` has had the change that the refusal was about
        @is_stopped = false
      }

      fail error
    }
  }
}
