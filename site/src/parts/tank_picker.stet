import ../office
import ../pad
import ../rules/tanks { Tank }

pub view TankPicker() {
  <div class="tanks" role="radiogroup" aria-label="Tank">
    for tank in Tank.all {
      <label class="card">
        <input
          type="radio"
          name="tank"
          aria-label={tank.title()}
          checked={pad.draft.tank == tank}
          on.change={pad.choose_tank(tank)}
        />
        <strong>{tank.title()}</strong>
        <small>"{tank.build}, {tank.height_feet}\u{a0}ft high"</small>
        <small class="left-at">
          if office.book.latest(tank) is some(ticket) {
            "Left at {ticket.run.last_gauge().depth}"
          } else {
            "No tickets yet"
          }
        </small>
      </label>
    }
  </div>
}
