expect leaders([]).is_empty()

// The last link joins two groups that already have several members each.
expect leaders([[3], [], [4], [], [], [4, 3]]) == [0, 1, 0, 0, 0, 0]
expect leaders([[], [3], [], [], [2]]) == [0, 1, 2, 1, 2]
expect members([0, 1, 2, 1, 2], 1) == [1, 3]
