// A user's own account.
import messages
import ../../src/account
import ./layout { Field, Shell }
import ./reminder_switch { ReminderSwitch }

table Say | text: Literal? {
  account | `Your account`
  current | `Current password`
  new     | `New password`
  change  | `Change password`
  changed | `Your password has been changed.`
}

Say is translated

view AccountScreen() at "/account" in Shell {
  live me = await Server.account.me()
  var is_changed = false

  <title>{say(:account)}</title>
  <header><hgroup><h1>{say(:account)}</h1><p>{@me.name}</p></hgroup></header>
  if @me.role is :listener { <ReminderSwitch/> }
  <form
    class="card settings"
    on.submit={
      @is_changed = false
      await Server.account.change_password(form)
      form.reset()
      @is_changed = true
    }
  >
    <Field
      label={say(:current)}
      name="old_password"
      type="password"
      required
      autocomplete="current-password"
    />
    <Field
      label={say(:new)}
      name="new_password"
      type="password"
      required
      autocomplete="new-password"
    />
    <button class="primary">{say(:change)}</button>
    <p role="status">
      if @is_changed { {say(:changed)} }
    </p>
  </form>
}
