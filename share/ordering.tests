fn moved(id: Int, before: Int?) -> List<Int> {
  var ids: List<Int> = [1, 2, 3, 4]
  move(edit ids, id, before, it => it)
  ids
}

expect moved(1, 4) == [2, 3, 1, 4]
expect moved(4, 2) == [1, 4, 2, 3]
expect moved(2, none) == [1, 3, 4, 2]
expect moved(2, each(2, 3, 9)) == [1, 2, 3, 4]
expect moved(9, 1) == [1, 2, 3, 4]
