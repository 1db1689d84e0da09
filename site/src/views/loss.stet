// Says that the saved game couldn't be read.
import ../saving

pub view LossNotice() {
  // The region is always there, so that a screen reader notices when it's filled.
  <div class="loss" role="alert">
    if saving.loss_notice is some(notice) {
      <div class="alert warning">
        <p>{notice}</p>
        <button on.click={dismiss()}>"Dismiss"</button>
      </div>
    }
  </div>
}

// This button is about to go, so the focus moves to the dancer's name.
fn dismiss() {
  saving.dismiss_loss()
  Window.focus("dancer")
}
