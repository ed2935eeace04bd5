// Why the indexes find the same programs in two states that look alike.
part of privacy

proof fn own_programs_are_alike(user: User, a: State, b: State) {
  require look_alike(user, a, b)

  claim if access.own_programs(a, user) returns x and access.own_programs(b, user) returns y {
    identical(x, y)
  }

  same_members_sorted(access.own_keys(a, user), access.own_keys(b, user), (x, y) => x < y)
  same_keys_find_alike(user, a, b, access.own_keys(a, user))
}

proof fn supervised_programs_are_alike(user: User, a: State, b: State) {
  require look_alike(user, a, b)

  claim if access.supervised_programs(a, user) returns x
      and access.supervised_programs(b, user) returns y {
    identical(x, y)
  }

  same_members_sorted(
    access.supervised_keys(a, user),
    access.supervised_keys(b, user),
    (x, y) => x < y,
  )
  same_keys_find_alike(user, a, b, access.supervised_keys(a, user))
}

proof fn same_keys_find_alike(user: User, a: State, b: State, keys: [(Text, Text)]) {
  require look_alike(user, a, b)

  claim if access.find_programs(a, user, keys) returns x
      and access.find_programs(b, user, keys) returns y {
    identical(x, y)
  }
}
