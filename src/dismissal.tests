// What becomes of invitations when someone is disabled or demoted.
import server/scenarios { TestClient, anonymous, checkpoint, wait }
import ./account { mailed_code, signed_in }
import ./main { play }
import ./people { id_of, invited }
import ./reset
import ./roles { Role }

with scenarios

// Returns the code in their link.
fn invite(sender: TestClient, name: Str, role: Role) -> Text {
  since = checkpoint()
  sender.send(Server.people.invite(name, "{name}@example.com", role))
  mailed_code(name, since)
}

fn accept(code: Str) -> Bool {
  anonymous().post_call(Server.reset.set_password(code, "a-password")).status() == 200
}

test "a disabled manager can't come back by an invitation to a second address" {
  play(() => {
    (mia, mia_id) = invited("mia", :manager)
    code = invite(mia, "mia2", :manager)
    expect signed_in("admin").post_call(Server.people.set_disabled(mia_id, true)).status() == 200
    expect not accept(code)
  })
}
