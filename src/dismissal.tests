// What becomes of invitations when someone is disabled or demoted.
import tasks
import server/scenarios { TestClient, anonymous, checkpoint, wait }
import ./account { mailed_code, signed_in }
import ./main { play }
import ./people { id_of, invited }
import ./reset
import ./roles { Role }

with scenarios

// Returns the code in their link.
fn invite(sender: TestClient, name: Str, role: Role) -> Text {
  since = checkpoint()
  sender.send(Server.people.invite(name, "{name}@example.com", role))
  mailed_code(name, since)
}

fn accept(code: Str) -> Bool {
  anonymous().post_call(Server.reset.set_password(code, "a-password")).status() == 200
}

test "a disabled manager can't come back by an invitation to a second address" {
  play(() => {
    (mia, mia_id) = invited("mia", :manager)
    code = invite(mia, "mia2", :manager)
    expect signed_in("admin").post_call(Server.people.set_disabled(mia_id, true)).status() == 200
    expect not accept(code)
  })
}

type Change = disable | enable | make(Role)

fn change_account(manager: TestClient, id: Str, change: Change) {
  reply = match change {
    :make(role) => manager.post_call(Server.people.set_role(id, role))
    else => manager.post_call(Server.people.set_disabled(id, change is :disable))
  }

  expect reply.status() == 200
}

test "of all the changes to anyone's account, just a manager's dismissal ends staff invitations" {
  set_time_limit(3m)
  play(() => {
    (role, has_joined, is_disabled) = (each(Role.all), each(true, false), each(false, true))
    change: Change = each(:disable, :enable, :make(:customer), :make(:technician), :make(:manager))
    admin = signed_in("admin")
    mias_code = invite(admin, "mia", role)
    if has_joined { expect accept(mias_code) }
    if is_disabled { change_account(admin, id_of(admin, "mia"), :disable) }

    for other in Role.all { expect accept(invite(admin, "old-{other.name}", other)) }
    codes = Role.all.map(other => invite(admin, "new-{other.name}", other))
    _ = invite(admin, "on-hold", :manager)
    change_account(admin, id_of(admin, "on-hold"), :disable)
    everyone = admin.send(Server.people.list()).map(person => person.name)

    change_account(admin, id_of(admin, "mia"), change)
    is_dismissal = role is :manager
      and has_joined
      and (change is :make(:customer | :technician) or (change is :disable and not is_disabled))
    gone: List<Text> = if is_dismissal { ["new-technician", "new-manager", "on-hold"] } else { [] }
    expect codes.map(code => accept(code)) == [true, not is_dismissal, not is_dismissal]
    expect admin.send(Server.people.list()).map(person => person.name)
      == everyone.filter(name => not gone.has(name))
  })
}

test "an invitation that a manager sends or upgrades just as they're dismissed isn't left for staff" {
  play(() => {
    ((mia, mia_id), admin) = (invited("mia", :manager), signed_in("admin"))
    _ = invite(mia, "mia2", :customer)
    last_try = each(
      Server.people.invite("mia3", "mia3@example.com", :manager),
      Server.people.invite("mia2", "mia2@example.com", :manager),
    )

    (change, mias_turn) = (each(Change.disable, Change.make(:technician)), each(0, 1))
    simulate(only: [], () => {
      _ = tasks.map_index(2, turn => {
        if turn == mias_turn {
          _ = mia.post_call(last_try)
        } else {
          change_account(admin, mia_id, change)
        }
      })

      expect admin.send(Server.people.list()).all(it => it.role is :customer or not it.is_invited)
    })
  })
}
