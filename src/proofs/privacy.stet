// Why two states that look alike have the same programs to find and to open.
part of privacy

proof fn keys_are_alike(user: User, a: State, b: State) {
  require look_alike(user, a, b)

  claim identical(access.own_keys(a, user), access.own_keys(b, user))
  claim identical(access.supervised_keys(a, user), access.supervised_keys(b, user))

  same_members_sorted(access.own_keys(a, user), access.own_keys(b, user), (x, y) => x < y)
  same_members_sorted(
    access.supervised_keys(a, user),
    access.supervised_keys(b, user),
    (x, y) => x < y,
  )
}

proof fn programs_open_alike(user: User, a: State, b: State) {
  require look_alike(user, a, b)

  claim every id: ProgramId {
    if access.find_program(a, user, id) returns first
        and access.find_program(b, user, id) returns second {
      identical(first, second)
    }
  }
}
