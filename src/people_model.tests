// Plays generated changes to accounts on the server and on a plain model of NOTES.md. The saved
// rules can't see accounts, so this is what covers them.
import server/scenarios { TestClient }
import ./account { signed_in }
import ./main { play }
import ./people { id_of, invite_by, invited, is_accepted, Person }
import ./roles { Role }

type Guest = cy | di | ed
type Action = invite(Role) | accept | set_role(Role) | disable | enable | withdraw
type Steps = List<(Guest, Action)> where it.size <= 10

data Account { role: Role, is_invited: Bool = true, is_disabled: Bool = false }

data Model {
  accounts: Map<Guest, Account> = Map(),
  good_links: Set<Guest> = Set(),  // Those whose latest link works.
}

fn Model.allows(self, guest: Guest, action: Action) -> Bool {
  account = @accounts.get(guest) else return action is :invite(_)
  match action {
    :invite(_) => account.is_invited and not account.is_disabled
    :accept => @good_links.has(guest)
    :withdraw => account.is_invited
    :set_role(_) | :disable | :enable => true
  }
}

// A teacher only invites students, and withdraws their invitations unless the chair has disabled
// them.
fn Model.allows_teacher(self, guest: Guest, action: Action) -> Bool {
  account = @accounts.get(guest) else Account { role: :student }
  @allows(guest, action)
    and action is :invite(:student) | :withdraw
    and account.role is :student
    and not account.is_disabled
}

fn Model.apply(edit self, guest: Guest, action: Action) {
  was = @accounts.get(guest) else Account { role: :student }
  @accounts[guest] = match action {
    :invite(role) | :set_role(role) => Account { ..was, role }
    :accept => Account { ..was, is_invited: false }
    :disable | :enable => Account { ..was, is_disabled: action is :disable }
    :withdraw => was
  }

  if action is :invite(_) { @good_links.add(guest) }
  if action is :accept | :disable { _ = @good_links.swap_remove(guest) }
  if action is :withdraw { @remove(guest) }
  if was.role is :chair
      and not was.is_invited
      and ((action is :disable and not was.is_disabled)
        or action is :set_role(:student | :teacher)) {
    for other in Guest.all {
      if @accounts.get(other) is some(it) and it.is_invited and it.role is not :student {
        @remove(other)
      }
    }
  }
}

fn Model.remove(edit self, guest: Guest) {
  _ = @accounts.swap_remove(guest)
  _ = @good_links.swap_remove(guest)
}

fn send(staff: TestClient, guest: Guest, action: Action) {
  match action {
    :invite(role) => staff.send(Server.people.invite(guest.name, "{guest.name}@example.com", role))
    :set_role(role) => staff.send(Server.people.set_role(id_of(staff, guest.name), role))
    :disable | :enable =>
      staff.send(Server.people.set_disabled(id_of(staff, guest.name), action is :disable))
    :withdraw => staff.send(Server.people.withdraw(id_of(staff, guest.name)))
    :accept => panic("only the guest accepts")
  }
}

fn account_of(listed: Person) -> Account {
  Account { role: listed.role, is_invited: listed.is_invited, is_disabled: listed.is_disabled }
}

// Tess, a teacher, takes each step that she may. She tries the others, which the chair then takes.
fn check_steps(steps: [(Guest, Action)]) {
  (chair, (tess, _)) = (signed_in("chair"), invited("tess", :teacher))
  var model = Model {}, codes = Map<Guest, Text>()
  for (guest, action) in steps {
    is_allowed = model.allows(guest, action)
    staff = if model.allows_teacher(guest, action) { tess } else { chair }
    if action is not :accept
        and model.accounts.has(guest)
        and not model.allows_teacher(guest, action) {
      expect send(tess, guest, action) fails _
    }

    if action is :accept {
      if codes.get(guest) is some(code) { expect is_accepted(code) == is_allowed }
    } else if action is :invite(role) and is_allowed {
      codes[guest] = invite_by(staff, guest.name, role)
    } else if is_allowed {
      send(staff, guest, action)
    } else if model.accounts.has(guest) {
      expect send(chair, guest, action) fails _
    }

    if is_allowed { model.apply(guest, action) }
    everyone = chair.send(Server.people.list())
    for other in Guest.all {
      listed = everyone.first_where(it => it.name == other.name)
      expect listed.map(account_of) == model.accounts.get(other)
    }
  }

  for guest, code in codes { expect is_accepted(code) == model.good_links.has(guest) }
}

// Cy is a chair, and the other two haven't accepted.
const opening: List<(Guest, Action)> = [
  (:cy, :invite(:chair)), (:cy, :accept), (:di, :invite(:teacher)), (:ed, :invite(:student)),
]

test "accounts and their links agree with a plain model" (steps: Steps) with scenarios {
  set_time_limit(5m)
  play(() => check_steps(opening + steps))
}

test "each change to a chair agrees with the model, whether or not they have accepted"
    with scenarios {
  set_time_limit(5m)
  first: (Guest, Action) =
    each((:di, :set_role(:chair)), (:di, :disable), (:di, :accept), (:ed, :disable))
  action: Action =
    each(:disable, :enable, :set_role(:student), :set_role(:teacher), :set_role(:chair))
  guest: Guest = each(:cy, :di)
  play(() => check_steps(opening + [first, (guest, action)]))
}
