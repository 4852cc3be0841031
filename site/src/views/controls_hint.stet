pub view ControlsHint() {
  <small class="for-mouse">
    "Run with the pointer, the arrows or WASD. Click or press Space to bark and to sit. P pauses."
  </small>
  <small class="for-touch">"Drag to run. The big button barks and sits."</small>
}
