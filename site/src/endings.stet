// Someone who has read a proposal or a joint move may not notice another take its place. So once
// one that awaited them has ended, their next agreement on that screen is stopped, with the reason.
//
// The screen declares a `watch`, since a card goes away with what it shows. The card draws an
// `AgreeButton`, and sends the user's answers through the watch's `agree` and `end`.
import calls

// `awaiting` are those of `open` that the screen asks the user to answer.
pub helper watch<T: Owned + Copy + Equal>(open: List<T>, awaiting: List<T>) {
  var awaited: List<T> = []
  var ended: List<T> = []  // those that the user hasn't been told of

  // How many presses have been stopped. Whatever has this as its key starts over after each.
  pub var stops = 0

  task follow {
    restart on open, awaiting

    @ended += @awaited.filter(it => not open.has(it))
    @awaited = awaiting
  }

  // Runs `send`, which agrees to `item` and may end those in `ends`. If something has ended that
  // the user should hear of first, it fails with `why` instead, which is given what that is.
  pub fn agree(
    item: T,
    ends: List<T>,
    button_id: HtmlName,
    why: fn([T]) -> Text,
    send: fn() fails calls.CallError,
  ) {
    if not @ended.is_empty() {
      message = why(@ended)
      (@ended, @stops) = ([], @stops + 1)
      Window.focus(button_id)
      fail calls.invalid(message)
    }

    await end(ends, () => await send()) catch error {
      // The server has told them that it's gone, so that was the stop.
      if error.kind is :not_found or error.code == "changed_elsewhere" { await forget([item]) }
      fail error
    }
  }

  // Runs `send`, by which the user ends `items` themselves. That stops nothing.
  pub fn end(items: List<T>, send: fn() fails calls.CallError) {
    await send()
    await forget(items)
  }

  // An earlier one that was just like it still counts.
  fn forget(known: List<T>) {
    await next_draw()  // By then, `follow` has seen the save's answer.
    for item in known {
      if @ended.find(item) is some(at) { _ = @ended.remove(at) }
    }
  }
}

// A stop replaces this button, so the page drops the rest of a double click, which would otherwise
// agree before the reason could be read.
pub view AgreeButton<T: Owned + Copy + Equal>(watch: watch<T>, children: view(), ...button) {
  <button key={watch.stops} class="primary" ...>children()</button>
}
