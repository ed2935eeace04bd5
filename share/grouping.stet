// Sorts positions into the smallest groups that keep every linked pair together.

// `labels` gives two positions the same label if they're linked.
pub spec fn keeps_together(links: [List<Int>], labels: [Int]) -> Bool {
  labels.size == links.size and every a in 0..links.size {
    every b in 0..links.size {
      if links[a].has(b) { labels[a] == labels[b] }
    }
  }
}

// Each leader is the first of its group, and two positions only share a group if they have to.
pub spec fn are_leaders(links: [List<Int>], found: [Int]) -> Bool {
  found.size == links.size
    and every at, leader in found { 0 <= leader <= at and found[leader] == leader }
    and every labels: List<Int> {
      if keeps_together(links, labels) {
        every at, leader in found { labels[at] == labels[leader] }
      }
    }
}

// `links[a]` lists the positions that a is linked to. Returns each position's leader, which is the
// first of its group.
pub fn leaders(links: [List<Int>]) -> List<Int> {
  claim keeps_together(links, result) and are_leaders(links, result)

  var found = List.filled_by(links.size, at => at)
  for a in 0..links.size {
    invariant are_leaders(links, found)
    invariant every x in 0..a {
      every y in 0..links.size {
        if links[x].has(y) { found[x] == found[y] }
      }
    }

    for b in 0..links.size {
      invariant are_leaders(links, found)
      invariant every x in 0..a {
        every y in 0..links.size {
          if links[x].has(y) { found[x] == found[y] }
        }
      }

      invariant every y in 0..b {
        if links[a].has(y) { found[a] == found[y] }
      }

      if found[a] == found[b] or not links[a].has(b) { continue }
      (first, second) = (min(found[a], found[b]), max(found[a], found[b]))
      found = found.map(leader => if leader == second { first } else { leader })
    }
  }

  found
}

// `group` has each position that has this leader, once.
pub spec fn is_led_by(leaders: [Int], leader: Int, group: [Int]) -> Bool {
  group.all_distinct(at => at)
    and every at in group { 0 <= at < leaders.size and leaders[at] == leader }
    and every at in 0..leaders.size {
      if leaders[at] == leader { group.has(at) }
    }
}

pub fn members(leaders: [Int], leader: Int) -> List<Int> {
  claim is_led_by(leaders, leader, result)

  var group = List<Int>()
  for at, its_leader in leaders {
    invariant is_led_by(leaders[..at], leader, group)

    if its_leader == leader { group.push(at) }
  }

  group
}
