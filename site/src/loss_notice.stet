// Tells the trainee what couldn't be read of her save.
import ./salvage { Loss }
import ./save

table message(loss: Loss) -> Str {
  :just_the_table => "Your saved table couldn’t be read, so here’s a new one. Your record is safe."
  :the_record     => "Your saved record couldn’t be read, so you’re starting afresh."
}

pub view LossNotice() {
  // A screen reader announces what's added to an alert, and may pass over what it had at first.
  var is_listened_to = false

  task start_listening {
    await next_draw()
    @is_listened_to = true
  }

  <div role="alert">
    if @is_listened_to and save.loss is some(loss) {
      <p class="alert warning">{message(loss)}</p>
    }
  </div>
}
