// Whether a listener gets a mail when a week opens.
import messages
import ../../src/reminders

table Say   | text: Literal? {
  remind_me | `Email me when a new week opens`
}

Say is translated

pub view ReminderSwitch() {
  live saved = Server.reminders.is_wanted()
  live is_on = Server.reminders.set_wanted.pending.last()?.args.is_on else (@saved else false)

  <label>
    <input
      type="checkbox"
      role="switch"
      checked={@is_on}
      disabled={@saved is none}
      on.change={Server.reminders.set_wanted(checked)}
    />
    {say(:remind_me)}
  </label>
}
