// What becomes of invitations when someone is disabled or demoted.
import test_tabs
import server/scenarios { TestClient, anonymous, checkpoint, set_peer, stored_rows, wait }
import ./account { mailed_code, signed_in }
import ./main { play }
import ./people { id_of, invited }
import ./reset
import ./roles { Role }
import ./scenes { at_once }

with scenarios, test_tabs

// Returns the code in their link.
fn invite(sender: TestClient, name: Str, role: Role) -> Text {
  since = checkpoint()
  sender.send(Server.people.invite(name, "{name}@example.com", role))
  mailed_code(name, since)
}

fn accept(code: Str) -> Bool {
  anonymous().post_call(Server.reset.set_password(code, "a-password")).status() == 200
}

test "a disabled manager can't come back by an invitation to a second address" {
  play(() => {
    (mia, mia_id) = invited("mia", :manager)
    code = invite(mia, "mia2", :manager)
    expect signed_in("admin").send(Server.people.set_disabled(mia_id, true)) == ["mia2@example.com"]
    expect not accept(code)
  })
}

type Change = disable | enable | make(Role)

// Returns the addresses that the manager is shown.
fn change_account(manager: TestClient, id: Str, change: Change) -> ignorable List<Text> {
  match change {
    :make(role) => manager.send(Server.people.set_role(id, role))
    else => manager.send(Server.people.set_disabled(id, change is :disable))
  }
}

test "of all the changes to anyone's account, just a manager's dismissal ends staff invitations" {
  set_time_limit(3m)
  play(() => {
    (role, has_joined, is_disabled) = (each(Role.all), each(true, false), each(false, true))
    change: Change = each(:disable, :enable, :make(:customer), :make(:technician), :make(:manager))
    admin = signed_in("admin")
    mias_code = invite(admin, "mia", role)
    if has_joined { expect accept(mias_code) }
    if is_disabled { change_account(admin, id_of(admin, "mia"), :disable) }

    for other in Role.all { expect accept(invite(admin, "old-{other.name}", other)) }
    codes = Role.all.map(other => invite(admin, "new-{other.name}", other))
    _ = invite(admin, "on-hold", :manager)
    change_account(admin, id_of(admin, "on-hold"), :disable)
    everyone = admin.send(Server.people.list()).map(person => person.name)

    shown = change_account(admin, id_of(admin, "mia"), change)
    is_dismissal = role is :manager
      and has_joined
      and (change is :make(:customer | :technician) or (change is :disable and not is_disabled))
    gone: List<Text> = if is_dismissal { ["new-technician", "new-manager", "on-hold"] } else { [] }
    expect shown == gone.map(name => "{name}@example.com")
    expect codes.map(code => accept(code)) == [true, not is_dismissal, not is_dismissal]
    expect admin.send(Server.people.list()).map(person => person.name)
      == everyone.filter(name => not gone.has(name))
  })
}

test "an invitation that a manager sends or upgrades just as they're dismissed isn't left for staff" {
  play(() => {
    ((mia, mia_id), admin) = (invited("mia", :manager), signed_in("admin"))
    _ = invite(mia, "mia2", :customer)
    last_try = each(
      Server.people.invite("mia3", "mia3@example.com", :manager),
      Server.people.invite("mia2", "mia2@example.com", :manager),
    )

    change = each(Change.disable, Change.make(:technician))
    at_once(
      () => { _ = mia.post_call(last_try) },
      () => { _ = change_account(admin, mia_id, change) },
      (_, _) => {
        everyone = admin.send(Server.people.list())
        expect everyone.all(it => it.role is :customer or not it.is_invited)
      },
    )
  })
}

test "whoever dismisses a manager is shown the withdrawn addresses, and can invite them again" {
  play(() => {
    ((mia, mia_id), admin) = (invited("mia", :manager), signed_in("admin"))
    (a, b, c) =
      (invite(mia, "a", :manager), invite(mia, "b", :customer), invite(mia, "c", :customer))
    change_account(mia, id_of(mia, "c"), :make(:technician))
    d = invite(admin, "d", :technician)

    office = admin.open_tab("/people")
    office.click("Change mia@example.com")
    office.set_network(each(:ok, :lost_reply(1)))
    office.click(each("Disable", "Make a technician"))
    wait(15m)  // That's also long enough for another link to be sent.
    expect office.is_visible(
      "These staff invitations were withdrawn, so invite the right ones again: a@example.com, c@example.com, d@example.com"
    )

    change_account(admin, mia_id, :enable)
    change_account(admin, mia_id, :make(:manager))
    since = checkpoint()
    for name in ["a", "c", "d"] {
      anonymous().send(Server.reset.send_link("{name}@example.com"))
    }

    wait(1m)
    expect since.outgoing_calls("MAIL").is_empty() and stored_rows("names").size == 3
    expect [a, b, c, d].map(code => accept(code)) == [false, true, false, false]

    new_code = invite(admin, "d", :technician)
    expect not accept(d) and accept(new_code) and signed_in("d").send(Server.account.is_staff())
  })
}

test "changing a technician, or a manager who is only invited, withdraws nothing" {
  play(() => {
    (_, admin) = (invited("tom", :technician), signed_in("admin"))
    (a, d) = (invite(admin, "a", :manager), invite(admin, "d", :technician))
    office = admin.open_tab("/people")
    for button in [
      "Change tom@example.com",
      "Disable",
      "Change a@example.com",
      "Make a technician",
    ] {
      office.click(button)
    }

    expect not office.screen().contains("withdrawn") and accept(a) and accept(d)
  })
}

test "an invitation that's withdrawn while mail is down is never sent" {
  play(() => {
    ((mia, mia_id), admin) = (invited("mia", :manager), signed_in("admin"))
    since = checkpoint()
    set_peer("smtp", :down)
    mia.send(Server.people.invite("mia2", "mia2@example.com", :manager))
    wait(1m)
    change_account(admin, mia_id, :disable)
    set_peer("smtp", :ok)
    wait(2h)
    expect since.outgoing_calls("MAIL").is_empty()
  })
}
