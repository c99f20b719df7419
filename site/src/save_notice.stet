// Says that the browser wouldn't save. Stet's own notice lies over the sliders, and knows only of
// slots.
import ./daily
import ./game_save
import ./preferences
import ./word_book

pub view SaveNotice() {
  if game_save.is_unsaved or daily.is_unsaved or preferences.is_unsaved or word_book.is_unsaved {
    <Notice/>
  }
}

// Once it's dismissed, it stays away until saving has worked and then failed again.
view Notice() {
  var is_dismissed = false

  if not @is_dismissed {
    <div class="save-notice" role="alert">
      <span>"Your changes couldn't be saved on this device."</span>
      <button class="link" on.click={@is_dismissed = true}>"Dismiss"</button>
    </div>
  }
}
