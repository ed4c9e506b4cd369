// Someone who has read a proposal or a joint move may not notice another take its place. So once
// one that awaited them has ended, their next agreement on that screen is stopped, with the reason.
import calls

// A screen declares this, since a card goes away with what it shows. `awaiting` are those of `open`
// that the screen asks the user to answer.
pub helper watch<T: Owned + Copy + Equal>(open: List<T>, awaiting: List<T>) {
  var awaited: List<T> = []
  var ended: List<T> = []
  var stopped = 0

  // The key for an Agree button. A stop then replaces that, so the page drops the rest of a double
  // click, which would otherwise agree before the reason could be read.
  pub live stops = @stopped

  task follow {
    restart on open, awaiting

    @ended += @awaited.filter(it => not open.has(it))
    @awaited = awaiting
  }

  // An Agree button calls this first, with its own id. `why` is given what has ended.
  pub fn stop_if_any(button_id: HtmlName, why: fn([T]) -> Text) {
    if @ended.is_empty() { return }
    message = why(@ended)
    (@ended, @stopped) = ([], @stopped + 1)
    Window.focus(button_id)
    fail calls.invalid(message)
  }

  // For those that the user has just ended themselves, or been told of by the server. An earlier
  // one that was just like it still counts.
  pub fn forget(known: List<T>) {
    await next_draw()  // By then, `follow` has seen the save's answer.
    for item in known {
      if @ended.find(item) is some(at) { _ = @ended.remove(at) }
    }
  }
}
