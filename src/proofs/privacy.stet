// Why the indexes find the same programs in two states that look alike.
part of privacy

proof fn keys_are_alike(user: User, a: State, b: State) {
  require look_alike(user, a, b)

  claim identical(access.own_keys(a, user), access.own_keys(b, user))
  claim identical(access.supervised_keys(a, user), access.supervised_keys(b, user))

  same_members_sorted(access.own_keys(a, user), access.own_keys(b, user), (x, y) => x < y)
  same_members_sorted(
    access.supervised_keys(a, user),
    access.supervised_keys(b, user),
    (x, y) => x < y,
  )
}
