// The dialog that chooses the players for a new game.
import icons { Icon }
import widgets/dialog
import ./game
import ./navigation
import ./players { Control, Player, most_players, seat_colors }
import ./preferences

pub view Setup(on.close) {
  var entered: List<Player> = game.latest.lineup
  var was_refused = false
  live lineup = players.lineup_from(@entered) else panic("the form has two to four seats")
  live can_start = players.have_different_names(@lineup)

  fn start() {
    @was_refused = not @can_start
    if @was_refused { return }
    preferences.save_lineup(@lineup)
    navigation.start_game(@lineup)
    on.close()
  }

  <dialog.Dialog aria-label="New game" on.close={on.close()}>
    <form on.submit={start()}>
      <h2>"New game"</h2>
      <p class="muted">"Two to four can play, taking turns on this device."</p>
      for seat, _ in @entered key seat {
        <Seat
          seat={seat}
          player={edit @entered[seat]}
          can_leave={@entered.size > 2}
          on.leave={_ = @entered.remove(seat)}
        />
      }
      if @was_refused and not @can_start {
        <p class="alert danger" role="alert">"Each player needs a different name."</p>
      }
      <footer>
        <button
          type="button"
          class="ghost add"
          disabled={@entered.size == most_players}
          on.click={@entered.push(Player { name: "" })}
        >
          <Icon name={icons.plus}/>"Add a player"
        </button>
        <button type="button" on.click={on.close()}>"Cancel"</button>
        <button class="primary">"Start"</button>
      </footer>
    </form>
  </dialog.Dialog>
}

view Seat(seat: Int, edit player: Player, can_leave: Bool, on.leave) {
  live color = seat_colors[seat]

  <div class="seat seat-{seat}">
    <input
      aria-label="{@color}'s name"
      placeholder={@color}
      maxlength="12"
      autocomplete="off"
      value={edit @player.name}
    />
    <select aria-label="Who plays {@color}" value={edit @player.control}>
      for control in Control.all { <option value={control.name}>{control.label}</option> }
    </select>
    <button
      type="button"
      class="ghost icon"
      aria-label="Remove {@color}"
      disabled={not can_leave}
      on.click={on.leave()}
    >
      <Icon name={icons.x}/>
    </button>
  </div>
}
