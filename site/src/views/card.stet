import widgets/dialog

// A card that only its own buttons can close. Left to the browser, a second Escape would close it
// anyway, and it would be opened again with its focus and its scrolling lost.
pub view Card(children: view(), ...dialog) {
  <dialog.AlertDialog on.close={} on.keydown.escape.prevent={} ...>children()</dialog.AlertDialog>
}
