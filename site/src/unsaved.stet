// What the player is told when a move can't be saved.

pub view UnsavedNotice(on.dismiss) {
  <p class="unsaved" role="alert">
    <span>"Your changes couldn't be saved on this device."</span>
    <button class="small" on.click={on.dismiss()}>"Dismiss"</button>
  </p>
}
