import ../keys

// Waits for a picture to develop, so that a press meant for the last screen can't throw it away.
// `on.ready` is called once the button can take the focus.
pub view PatientButton(children: view(), on.ready, ...button) {
  var is_ready = false

  task develop {
    await sleep(1500ms)
    @is_ready = true
    await next_draw()
    await on.ready()
  }

  <button disabled={not @is_ready} on.keydown={keys.ignore_repeat(event)} ...>children()</button>
}
